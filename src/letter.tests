fn body_of(sections: [Section]) -> Text {
  address = smtp.Address.parse("ann@x.test") else panic("that's an address")
  to = smtp.Mailbox { name: "Ann", address }
  Letter { to, subject: "Splices", opening: "Hello", sections: copy sections }.body()
}

test "columns line up, and an empty section says so" {
  empty = Section { title: "LATE", columns: ["Slot"], rows: [] }
  full = Section { title: "DUE", columns: ["Part", "Slot"], rows: [["4.7µF", "A1"], ["", "A2"]] }
  expect body_of([empty, full]) == """
    Hello

    LATE: none

    DUE: 2
    Part   Slot
    4.7µF  A1
           A2

    """
}

test "every row is shown once, in order, under its own heading" (tables: List<List<(u8, Int)>>) {
  var sections = List<Section>(), expected: List<Text> = ["Hello"]
  for index, pairs in tables {
    rows = pairs.map(((left, right)) => {
      cells: List<Text> = ["{left}", "{right}"]
      cells
    })

    sections.push(Section { title: "T{index}", columns: ["Left", "Right"], rows })
    expected.push("")
    if pairs.is_empty() {
      expected.push("T{index}: none")
    } else {
      expected.push("T{index}: {pairs.size}")
      expected.push("Left Right")
      for (left, right) in pairs { expected.push("{left} {right}") }
    }
  }

  expect body_of(sections).lines().map(line => line.words().list().join(" ")) == expected
}
