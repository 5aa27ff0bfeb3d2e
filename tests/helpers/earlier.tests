// Bookmarks that earlier versions of this package wrote. None of them may be written again.
// resuming.stet describes each format, and tests/bookmarks/ has a large bookmark of each.
import codec

pub type Format = first | rows | doubts | locks | labeled

pub type Sample { pub readonly format: Format, hex: Text }

pub fn Sample.bytes(self) -> List<u8> { codec.from_hex(@hex) else panic("it's hex") }

// The set in old_bookmarks.tests, after frame 8.
pub const every_node: List<Sample> = [
  Sample {
    format: :first,
    hex: "3eaf97be1aeb803e83b956ae5c2ea15000000000000001010000010001000000a1043e4927825f8f78e804"
      + "004103c032a3ec182100000004120f040007010100000000fa33df000001000208f40000000001000102",
  },
  Sample {
    format: :rows,
    hex: "4f77c6c9932bc5c182ed82aecb82b956ae5c823df6fcfae901c01410a1043e4927825f8f78e804004103c0"
      + "32a3859b1825425f781aa572ae6662020f62070162030162042b6205006206034d4620383a45253203080c"
      + "0e230a626204183362053820430204056000000000000000001200000000000000faffffff010000000200"
      + "00000000000004000400070000000800000000000000010000000000020000000000000000000000000000"
      + "000000000000000000000000000000000000000000000000000000",
  },
  Sample {
    format: :doubts,
    hex: "28a6dba4944021e582ed82aecb82b956ae5c823df6fcfae901c01410a1043e4927825f8f78e804004103c0"
      + "32a3869b1825425f781aa572ae56ce6662020f62070162030162042b6205006206034d4620383a45253203"
      + "080c0e230a6262041833620538204302040560e000000000000000001200000000000000faffffff010000"
      + "00020000000000000004000400070000000800000000000000010000000000020000000000000000000000"
      + "000000000000000000000000000000000000000000000000000000000000",
  },
  Sample {
    format: :locks,
    hex: "cb2f23b5c31f5e1482ed82aecb82b956ae5c823df6fcfae901c01410a1043e4927825f8f78e804004103c0"
      + "32a3879b1825425f781aa572aeddc956ce6662020f62070162030162042b6205006206034d4620383a4525"
      + "3203080c0e230a626204183362053820430204056040e000000000000000001200000000000000faffffff"
      + "01000000020000000000000004000400070000000800000000000000010000000000020000000000000000"
      + "000000000000000000000000000000000000000000000000000000000000000000",
  },
]

// `dash_twice`, after "100".
pub const after_one_count: List<Sample> = [
  Sample {
    format: :first,
    hex: "2a1de76c3f7e125083b956ae5c2ea140a1043e4927825f8f78e8000040c0920c46000101000000",
  },
  Sample {
    format: :rows,
    hex: "6ee8a5e3d29b4e9582ed82aecb82b956ae5c823df6fcfa4000a1043e4927825f8f78e8000040c0920c859b"
      + "1825425f781aa572ae61620000410660406001000000000000000000000001000000000000000000000000"
      + "00000000000000000000000000000000000000000000000000000000000000000000000000000000000000"
      + "0000000000000000",
  },
  Sample {
    format: :doubts,
    hex: "bfe84adf7c9452f182ed82aecb82b956ae5c823df6fcfa4000a1043e4927825f8f78e8000040c0920c869b"
      + "1825425f781aa572ae56ce616200004106604060e001000000000000000000000001000000000000000000"
      + "00000000000000000000000000000000000000000000000000000000000000000000000000000000000000"
      + "0000000000000000000000",
  },
]

// `dash_twice`, after "100 110". These versions let a start keep its count during a reset.
pub const during_a_reset: List<Sample> = [
  Sample {
    format: :first,
    hex: "f2292e65b400a2a583b956ae5c2ea140a1043e4927825f8f78e8000040c0920c46000102000100",
  },
  Sample {
    format: :rows,
    hex: "bc0b9bdb577fbc1882ed82aecb82b956ae5c823df6fcfa4000a1043e4927825f8f78e8000040c0920c859b"
      + "1825425f781aa572ae61620100430c08026040600100000001000000000000000200000000000000000000"
      + "00000000000000000000000000000000000000000000000000000000000000000000000000000000000000"
      + "00000000000000000000",
  },
  Sample {
    format: :doubts,
    hex: "ce84eaf23ccb85e382ed82aecb82b956ae5c823df6fcfa4000a1043e4927825f8f78e8000040c0920c869b"
      + "1825425f781aa572ae56ce61620100430c0802604060e00100000001000000000000000200000000000000"
      + "00000000000000000000000000000000000000000000000000000000000000000000000000000000000000"
      + "00000000000000000000000000",
  },
]

// A goal that looks back three frames, one frame after a load.
pub const while_waiting = Sample {
  format: :locks,
  hex: "5db7e38f438b9b3d82ed82aecb82b956ae5c823df6fcfa41000160879b1825425f781aa572aeddc956ce6040"
    + "636201006202006203004060400100000000",
}

// `dash_once`, just after a load of "000".
pub const while_locked = Sample {
  format: :locks,
  hex: "e843edf25d60cb9482ed82aecb82b956ae5c823df6fcfa4000a1043e4927825f8f78e8000040c0920c879b18"
    + "25425f781aa572aeddc956ce6040604060410000000000000000000000000000000000000000000000000000"
    + "0000000000000000000000000000000000000000000000000000000000000000000000000000000000000000"
    + "0000000000000000",
}

// Three and Dash, after "100 100".
pub const while_under_way = Sample {
  format: :locks,
  hex: "351cddcf4526e86782ed82aecb82b956ae5c823df6fcfa410001a1043e4927825f8f78e8010040c032a3879b"
    + "1825425f781aa572aeddc956ce60430e0c03604201026040e000000000010000000000000002000000000000"
    + "0000000000000000000000000000000000000000000000000000000000000000000000000000000000000000"
    + "00000000000000000000000000",
}

// Three, after "100 100". This version had no retroactive challenges.
pub const after_two_counts = Sample {
  format: :labeled,
  hex: "852e633c63bf9009f7f7fe03a20439050b6f199f98fb01c0727b000800c0727b0008a1036c2d5750d8f41f79"
    + "624a427e63bbe81fd56c325c2892cf534101601fcace94357b36c050af2c99f1814b814f82ed82aecb82b956"
    + "ae5c823df6fcfa41000160899b18cb3625425f781aa572ae3ac9ddc956ce6082bf9009f74040406040604040"
    + "e000000000010000000200000000000000000000000000000000000000000000000000000000000000000000"
    + "0000000000000000000000000000000000000000000000000000000000",
}

// Clean, after "101 011". This version didn't try a goal with its counts at zero.
pub const on_the_reset = Sample {
  format: :labeled,
  hex: "852e633c63bf9009f7f7fe03a30439050b6f199f98fb01c0727b000802c0727b000800c0727b0008a1036c2d"
    + "5750d8f41faf3f50bdc02f75761fd461929edd06df944101601f9ca2ac91ff7878941101d6a241f2e8a482ed"
    + "82aecb82b956ae5c823df6fcfa41000160899b18cb3625425f781aa572ae3ac9ddc956ce6262020162000082"
    + "bf9009f74040420b066040604040e00100000001000000000000000100000000000000000000000000000000"
    + "0000000000000000000000000000000000000000000000000000000000000000000000000000000000000000"
    + "000000",
}

// Dash, just after a load of "000". This version only tainted a run whose start has a count.
pub const just_loaded = Sample {
  format: :labeled,
  hex: "852e633c63bf9009f7f7fe03a30439050b6f199f98fb00c0727b000801c0727b000802c0727b000860a1036c"
    + "2d5750d8f41feae1f0bd7c0934b81fa37d307977eea52a41221fe14e3f24e2585bfdfffac18c138b9ba982ed"
    + "82aecb82b956ae5c823df6fcfa4000a1043e4927825f8f78e8000040c0920c899b18cb3625425f781aa572ae"
    + "3ac9ddc956ce6082bf9009f7404101406040604040e0000000000000000000000000",
}

// Dash, after "100 100 101". This version only spliced a timer that was running.
pub const after_a_win = Sample {
  format: :labeled,
  hex: "852e633c63bf9009f7f7fe03a30439050b6f199f98fb00c0727b000801c0727b000802c0727b000860a1036c"
    + "2d5750d8f41feae1f0bd7c0934b81fa37d307977eea52a41221fe14e3f24e2585bfdf9c07845c52481a182ed"
    + "82aecb82b956ae5c823df6fcfa4000a1043e4927825f8f78e802004102c042db899b18cb3625425f781aa572"
    + "ae3ac9ddc956ce6162020082bf9009f74040410c60420001604040e0010000000000000001000000",
}
