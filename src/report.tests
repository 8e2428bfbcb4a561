import ./aging { Churn }
import ./plain

fn churn_row(blocks_written: Size) -> Text {
  aged = Aged { volume: plain.volume_of(1, []), fingerprint: 0, churn: Churn { blocks_written } }
  judge(aged, plain.target_of("0", "1", "0")).text.lines()[7]
}

test "the churn is reported even if its bytes don't fit in an Int" {
  (blocks, size) =
    each((1 << 47, "512.0 PiB"), (1 << 48, "1.0 EiB"), (1 << 51, "8.0 EiB"), (1 << 56, "256.0 EiB"))
  expect churn_row(blocks) == "churn         0 files created ({size}), 0 expired, 0 deleted early"
}
