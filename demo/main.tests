import system { FakeLog, FakeStdout }

test "the demo shows each outcome" {
  var stdout = FakeStdout.new()
  code = with Console = edit stdout, Log = FakeLog.new() { main() }
  expect code == 0
  expect stdout.out.utf8_lossy().trim_end() == """
    &(label, *(count, price)) as text
    &(label: text, *(count: whole -> decimal, price: decimal): decimal -> text): text costs 6

    +(start, *(weeks, 7)) as date
    can't type +(start, *(weeks, 7)): no signature takes (date or text, decimal or text)

    +(start, *(weeks, 7)) as date
    +(start: date, *(weeks: decimal, 7: whole -> decimal): decimal ~> whole): date costs 4

    *(abs(count), price) as decimal
    abs(count) is ambiguous, as these both cost 1:
      *(abs(count: whole): whole -> decimal, price: decimal): decimal
      *(abs(count: whole -> decimal): decimal, price: decimal): decimal

    abs(count) at [0] can return [whole, decimal]

    *(abs(count), price) as decimal
    *(abs(count: whole -> decimal): decimal, price: decimal): decimal costs 1

    *(abs(count), price) as decimal
    *(abs(count: whole): whole -> decimal, price: decimal): decimal costs 1

    *(count, price) in a cell
    *(count: whole -> decimal, price: decimal): decimal makes the cell decimal

    *(abs(count), price) in a cell
    tied at [[0]]
    """
}
