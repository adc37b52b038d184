// Writes the index as a web page that stands alone, to publish or to print.
import markup
import ../records/wording
import ./entries { Entry }

const style: Html = embed "booklet_style.html"

pub fn as_html(entries: [Entry]) -> Text {
  var parts = List<Html>()
  for at, entry in entries {
    if at == 0 or entries[at - 1].filing.family != entry.filing.family {
      parts.push("<h2 lang='pl'>{entry.filing.family}</h2>\n")
    }

    parts.push(article(entry))
  }

  page: Html = """
    <!doctype html>
    <html lang="en">
    <meta charset="utf-8">
    <meta name="viewport" content="width=device-width, initial-scale=1">
    <title>Cemetery index</title>
    {style}
    <h1>Cemetery index</h1>
    <p>Names are spelled as they're carved. A question mark stands for a worn digit or letter.</p>
    {parts}
    </html>
    """
  page.text()
}

fn article(entry: Entry) -> Html {
  """
    <article>
      <div>
        <h3 lang="pl">{entry.carved_name()}</h3>
        <p><b>Born:</b> {wording.summary(entry.person.lifespan.births)}</p>
        <p><b>Died:</b> {wording.summary(entry.person.lifespan.deaths)}</p>
        <p><b>Stone:</b> {entry.place}</p>
        <p><i>{entry.notes().join(" ")}</i></p>
        <small lang="pl">{entry.search_terms()}</small>
      </div>
      <blockquote lang="pl">{entry.inscription}</blockquote>
    </article>

    """
}
