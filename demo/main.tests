import system { FakeLog, FakeStdout }

const expected = """
  Harbour    best 1, worst 4
  Rovers     best 1, worst 4
  Albion     best 1, worst 4
  United     best 2, worst 5
  Town       best 4, worst 6
  Wanderers  best 5, worst 6
  Sure of the top 4: Harbour, Rovers, Albion
  Can't win: United, Town, Wanderers
  How United can reach position 2:
    Harbour beats Rovers
    Albion beats Town
    United beats Wanderers
    Harbour beats Wanderers
    Rovers draws with Albion
    United beats Town
    1. Harbour    26
    2. United     20
    3. Rovers     20
    4. Albion     20
    5. Town       9
    6. Wanderers  5

  Owls       best 1, worst 2
  Foxes      best 1, worst 3
  Moles      best 2, worst 3
  Sure of the top 2: Owls
  Can't win: Moles
  How Moles can reach position 2:
    Buzzer round: Owls 0, Foxes 0, Moles 10
    Judged drawing: Owls 3, Foxes 0, Moles 5
    Foxes lose their gamble
    1. Owls       51
    2. Moles      39
    3. Foxes      37
  """

// United can still reach 20 points, but Harbour or Rovers will pass that when they meet.
test "the demo reports on both competitions" {
  var stdout = FakeStdout.new()
  code = with Console = edit stdout, Log = FakeLog.new() { main() }
  expect code == 0
  expect stdout.out.utf8_lossy() == "{expected}\n"
}
