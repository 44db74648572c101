test "the words of a row mean its first, and a later row can add to them" {
  synonyms = parse("color,Red,merah,,\nColor,red,MRH\nsize,L,besar\nignore,foto\n")
  expect synonyms.meanings.get(each("red", "merah", "mrh")) == :color("red")
  expect synonyms.meanings.get("besar") == :size("l")
  expect synonyms.meanings.get("foto") == :ignored
}

test "main is the first view, and the others keep their order" {
  synonyms = parse("view,side\nview,depan,main\nview,back\nview,side,samping\n")
  expect synonyms.views == ["main", "side", "back"]
  expect synonyms.meanings.get("depan") == :view(0)
  expect synonyms.meanings.get("samping") == :view(1)
  expect parse("").views == ["main"]
}

test "a later row can add to the main view under another name" {
  expect parse("view,depan,main\nview,depan,muka\n").meanings.get("muka") == :view(0)
}

test "two rows that start alike mean what one row with all their words does" {
  start = "{each(Kind.all).name},{each("a", "main")}"
  (first, second) = (each("b", "main"), each("c", "main"))
  (one, two) = ("{start},{first},{second}\n", "{start},{first}\n{start},{second}\n")
  whole = parse(one) catch _ {
    expect parse(two) fails sheet.Problem { .. }
    return
  }

  expect parse(two) == whole
}

test "a word can't be in a counter row and in a row of another kind, in either order" {
  other = each("color", "size", "view", "ignore")
  expect parse("{other},img\ncounter,dsc,IMG\n") fails sheet.Problem { line: 2, .. }
  expect parse("counter,dsc,IMG\n{other},img\n") fails sheet.Problem {
    line: 2,
    message: "\"img\" is already a word before a camera's counter",
  }
}

test "rows of any length can be separated by semicolons" {
  expect parse("view;back\ncolor;red;merah;mrh\n").meanings.get("mrh") == :color("red")
}

test "a mistake is refused, with its line" {
  expect parse("color,red,merah\ncolor,pink,Merah\n") fails sheet.Problem {
    line: 2,
    message: "\"merah\" is already the color red",
  }

  expect parse("ignore,main\n") fails sheet.Problem {
    line: 1,
    message: "\"main\" is already the view main",
  }

  expect parse("warna,red\n") fails sheet.Problem { line: 1, .. }
  expect parse("size,-\n") fails sheet.Problem {
    line: 1,
    message: "there are no words after \"size\"",
  }
}
