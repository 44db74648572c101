// What the commands print.
import printf
import unicode
import ./gallery { Gallery }
import ./plan { Plan, Row }

pub fn preview(plan: Plan, approval_code: Str) -> Text {
  var sections = plan.galleries.map(gallery => gallery_lines(plan, gallery))
  unused = plan.unused.map(file => "{file.name}: {plan.explain(file.reason)}")
  unknown =
    plan.unknown_words().map(((word, count)) => "{word} ({count.with_noun("photo", "photos")})")
  sections.push(section("Unused files", unused))
  sections.push(section("Words to add to the synonym list", unknown))
  sections.push(held_back(plan))
  sections.push([summary(plan), "Approval code: {approval_code}"])
  render(sections)
}

pub fn staged(plan: Plan, folder_count: Int, out: Str) -> Text {
  folders = folder_count.with_noun("upload folder", "upload folders")
  render([held_back(plan), ["Created {folders} in {out}."]])
}

pub fn summary(plan: Plan) -> Text {
  ready = plan.galleries.count(gallery => gallery.is_ready())
  held = plan.galleries.size - ready
  with_gaps =
    plan.galleries.count(gallery => gallery.is_ready() and not plan.gaps(gallery).is_empty())
  "{ready.with_noun("variant", "variants")} ready ({with_gaps} with gaps), "
    + "{held.with_commas()} held back, {plan.unused.size.with_noun("file", "files")} unused."
}

pub fn heading(gallery: Gallery) -> Text {
  "{title(gallery)}: {if gallery.is_ready() { "ready" } else { "HELD BACK" }}"
}

fn title(gallery: Gallery) -> Text {
  variant = gallery.variant
  if variant.label.is_empty() { variant.sku } else { "{variant.sku} ({variant.label})" }
}

fn gallery_lines(plan: Plan, gallery: Gallery) -> List<Text> {
  views = plan.synonyms.views
  width = views.map(view => unicode.display_width(view)).max() else panic("main is always a view")
  lines = plan.rows(gallery).map(row => {
    (label, text) = columns(row)
    "{unicode.pad_end(label, width)}  {text}"
  })

  section(heading(gallery), lines)
}

fn columns(row: Row) -> (Str, Str) {
  match row.entry {
    :picture(name) => (row.view, name)
    :extra(name) => ("+", name)
    :gap => (row.view, "(gap)")
    :no_room => (row.view, "(no room)")
  }
}

fn held_back(plan: Plan) -> List<Text> {
  held = plan.galleries.filter(gallery => not gallery.is_ready())
  section("Held back, with no main picture", held.map(title))
}

// A section with no items has no heading either.
fn section(first_line: Str, items: [Text]) -> List<Text> {
  if items.is_empty() { [] } else { [Text(first_line)] + items.map(item => "  {item}") }
}

// Sellers choose the names, which mustn't be able to fake a line or control the terminal.
fn render(sections: [List<Text>]) -> Text {
  sections
    .filter(lines => not lines.is_empty())
    .map(lines => lines.map(line => printf.replace_control_chars(line) + "\n").join(""))
    .join("\n")
}
