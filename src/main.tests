// Bad inputs, and other ways that a command can stop. The rest of the tests that run the real main
// are in scenes/, with a file for each subject.
import server/scenarios { remove_file, run_command, start_command, write_file }
import ./scenes/shop { Shop, inputs, preview_with, refusal, shirts, usual_synonyms }

test "a bad input is named" with scenarios {
  shirts.run(() => {
    expect run_command("preview {inputs}2") == refusal(2, "photos2: no such file or folder")
    write_file("catalog.csv", "sku,product,color\n")
    expect preview_with() == refusal(2, "catalog.csv, line 1: there's no size column")
    remove_file("synonyms.csv")
    expect preview_with() == refusal(2, "synonyms.csv: no such file or folder")
  })
}

test "two rows whose colors are synonyms are refused" with scenarios {
  shop = Shop { rows: ["K1-A,K1,Red,M", "K1-B,K1,Merah,M"], photos: ["K1.jpg"] }
  shop.run(() => {
    expect preview_with()
      == refusal(2, "catalog.csv, line 3: K1-B has the same product, color and size as K1-A")
  })
}

test "a color can't also come before a camera's counter" with scenarios {
  shop = Shop {
    rows: ["KM01-R,KM01,merah,"],
    synonyms: usual_synonyms + ["counter,img,merah"],
    photos: ["KM01.jpg"],
  }

  shop.run(() => {
    expect preview_with() == refusal(2, "synonyms.csv, line 5: \"merah\" is already the color red")
  })
}

test "a reader that goes away ends the tool with 141" with scenarios {
  shirts.run(() => {
    process = start_command("preview {inputs}")
    process.close_output()
    expect process.wait_for_exit(1m) == 141
  })
}
