import system { FakeStdout }
import ./model { Symbol }

with Stdout, Console = FakeStdout.new()

type SmallBatch = Int where 0 <= it <= 30

test "each line gets one tag, wherever a batch ends" (
  rows: List<List<Symbol>>,
  max_batch: SmallBatch,
) {
  shown = model.all_lines(model.log_of(rows))
  write_prefixed("log: ", shown, max_batch)
  expect Stdout.out == model.tagged("log", shown)
}
