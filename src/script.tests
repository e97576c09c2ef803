import ./samples { Move, Spot, location, step_of }

// Returns why the last move is refused, after the others have been accepted.
fn last_refusal(moves: [Move]) -> Refusal? {
  var script = Script.of_possible(moves[..moves.size - 1].map(step_of))
  expect script.steps.size == moves.size - 1
  script.add(step_of(moves[moves.size - 1]))
}

test "nothing is used before it exists, or after it's gone" {
  use: Move = each(:append(:a, 1), :truncate(:a, 0), :close(:a), :rename(:a, :c), :link(:a, :c))
  expect last_refusal([use]) == :missing
  expect last_refusal([:create(:a), use]) is none
  expect last_refusal([:create(:a), :remove(:a), use]) == :missing
  expect last_refusal([:create(:a), :rename(:a, :b), use]) == :missing
}

test "a renamed folder takes its files along" {
  expect last_refusal([:mkdir(:a), :create(:a_a), :rename(:a, :b), :close(:b_a)]) is none
  expect last_refusal([:mkdir(:a), :create(:a_a), :rename(:a, :b), :close(:a_a)]) == :missing
}

test "each thing that Linux refuses" {
  expect last_refusal([:create(:a_a)]) == :no_folder
  expect last_refusal([:symlink(:a), :create(:a_a)]) == :no_folder
  expect last_refusal([:create(:a), :mkdir(:a)]) == :taken
  expect last_refusal([:symlink(:a), :append(:a, 1)]) == :not_a_file
  expect last_refusal([:mkdir(:a), :link(:a, :b)]) == :linked_folder
  expect last_refusal([:mkdir(:a), :create(:a_a), :remove(:a)]) == :not_empty
  expect last_refusal([:mkdir(:a), :create(:a_a), :mkdir(:b), :rename(:b, :a)]) == :not_empty
  expect last_refusal([:mkdir(:a), :create(:b), :rename(:b, :a)]) == :wrong_kind
  expect last_refusal([:mkdir(:a), :rename(:a, :a_a)]) == :into_itself
  expect last_refusal([:create(:a), :link(:a, :b), :rename(:a, :b)]) == :same_file
}

test "the watched folder itself stays, and setup comes first" {
  var script = Script.new()
  expect script.add(Step { action: :remove(location("watched")) }) == :not_in_a_folder
  expect script.add(Step { action: :mkdir(location("other")) }) == :not_in_a_folder
  expect script.add(Step { ..step_of(:mkdir(:a)), origin: :setup }) is none
  expect script.add(step_of(:mkdir(:b))) is none
  expect script.add(Step { ..step_of(:mkdir(:c)), origin: :setup }) == :late_setup
}

test "dropping a step drops those that needed it" {
  moves: List<Move> = [:create(:a_a), :create(:c), :rename(:a_a, :b), :close(:b), :close(:c)]
  expect Script.of_possible(moves.map(step_of)).steps == [step_of(:create(:c)), step_of(:close(:c))]
}
