// The preview as a web page, where staff can see that a photo shows what its name says.
import markup
import ./gallery { Gallery }
import ./plan { Plan, Row }
import ./report

const style: Html = embed "style.html"

// The page links to the photos in `photo_folder`, which is an absolute path.
pub fn preview(plan: Plan, approval_code: Str, photo_folder: Str) -> Html {
  held_first = plan.galleries.sorted_by(gallery => gallery.is_ready())
  galleries = held_first.map(gallery => gallery_section(plan, gallery, photo_folder))
  var unused = List<Html>()
  for file in plan.unused {
    unused.push("<li><b>{file.name}</b>: {plan.explain(file.reason)}</li>\n")
  }

  """
    <!doctype html>
    <html lang="en">
    <meta charset="utf-8">
    <meta name="viewport" content="width=device-width">
    <title>Gallery preview</title>
    {style}
    <h1>Gallery preview</h1>
    <p>{report.summary(plan)} Approval code: <code>{approval_code}</code></p>
    <h2>Galleries</h2>
    {galleries}
    <h2>Unused files ({unused.size})</h2>
    <ul>{unused}</ul>
    </html>

    """
}

fn gallery_section(plan: Plan, gallery: Gallery, photo_folder: Str) -> Html {
  figures = plan.rows(gallery).map(row => row_figure(row, photo_folder))
  """
    <section class="{if gallery.is_ready() { "ready" } else { "held" }}">
    <h3>{report.heading(gallery)}</h3>
    <div class="slots">{figures}</div>
    </section>

    """
}

fn row_figure(row: Row, photo_folder: Str) -> Html {
  view = row.view
  match row.entry {
    :picture(name) => figure(image(photo_folder, name, view), view, name)
    :extra(name) => figure(image(photo_folder, name, view), "+ extra {view}", name)
    :gap => figure("<div class='gap'>No picture</div>", view)
    :no_room => figure("<div class='no-room'>No room</div>", view)
  }
}

fn image(photo_folder: Str, name: Str, view: Str) -> Html {
  source = Href.append_path("/", "{photo_folder}/{name}".trim_prefix("/"))
  "<img src='{source}' alt='{view}' loading='lazy'>"
}

fn figure(picture: Html, label: Str, name: Str = "") -> Html {
  "<figure>{picture}<figcaption><b>{label}</b><br>{name}</figcaption></figure>\n"
}
