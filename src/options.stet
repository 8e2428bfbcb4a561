// The command line. The comments in these types are the text of --help.
import cli
import ./units { ByteCount, Share, Span }

// Gives a simulated file system years of wear.
pub type Command =
  | age(Age)  // age a fresh volume
  | replay(history: cli.File, Replay)  // rebuild a volume from its history
  | calls(history: cli.File)  // print a history's file calls
  | inspect(volume: cli.File)  // measure a volume
  | list(volume: cli.File)  // print each file's number, size, hour of creation and blocks
  | cat(volume: cli.File, file: Size, Part)  // print the contents of the file with this number
  | bench(volume: cli.File, workload: cli.File)  // time your own file calls, aged against fresh

pub data Age {
  mix: cli.File,  // the sizes and lifetimes of files, in lines like "60 1K..16K 1h..2w"
  fullness: Share,  // the share of blocks to have in use, such as 80%
  score: Share,  // the share of blocks to have directly after their predecessors, such as 0.9
  out: cli.File,  // the folder for the results
  size: ByteCount = ByteCount { bytes: 1 << 30 },  // the volume's size, such as 20G
  span: Span = Span { hours: 3 * 365 * 24 },  // how long to age it
  tolerance: Share = Share { millionths: 10_000 },  // how far each result may be from its target
  seed: u64 = 1,  // the same seed gives the same volume
}

pub data Replay {
  out: cli.File,  // where to save the volume
  at: Span?,      // save it as it stood at this age, such as 30d, and not at the history's end
}

pub data Part {
  offset: ByteCount = ByteCount { bytes: 0 },  // where to start
  length: ByteCount?,                          // the most to print
}

pub Command is cli.Cli
pub Part is cli.Cli { offset as "--offset BYTES", length as "--length BYTES" }
pub Replay is cli.Cli { out as "--out VOLUME", at as "--at TIME" }

pub Age is cli.Cli {
  fullness as "--fullness SHARE"
  score as "--score SHARE"
  out as "--out FOLDER"
  size as "--size BYTES"
  span as "--span TIME"
  tolerance as "--tolerance SHARE"
}
