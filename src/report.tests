import ./network
import ./parser

fn report_on(text: Str) -> Text {
  notebook = parser.parse(text)
  report(notebook, network.link(notebook))
}

test "each reading is counted, and those that aren't used are listed" {
  text = report_on("*entrance 1 0 0 0\n1 2 5 0 0\n*exclude 2 3\n3 4 5 0 0\n4 10 5 0 0")
  expect text.contains("""
    Readings: 4 (1 used, 1 excluded, 2 not connected to an entrance)
      line 3  2 to 3   excluded
      line 4  3 to 4   not connected to an entrance
      line 5  4 to 10  not connected to an entrance
    """)
}
