// A mail to one person, and how it's laid out. This knows nothing about reels or splices.
import smtp
import unicode

pub data Section { title: Text, columns: List<Text>, rows: List<List<Text>> }
pub data Letter { to: smtp.Mailbox, subject: Text, opening: Text, sections: List<Section> }

pub fn Letter.body(take self) -> Text {
  var body = "{@opening}\n"
  for section in take @sections { body += "\n{section.text()}" }
  body
}

fn Section.text(take self) -> Text {
  if @rows.is_empty() { return "{@title}: none\n" }
  heading = "{@title}: {@rows.size}\n"
  var table = take @rows
  table.insert(0, @columns)
  heading + unicode.format_table(table, [])
}
