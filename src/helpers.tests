// What the tests of heats and of labels share.

// Each line has ways to type one mark. Marks on different lines differ, as does having none.
const ways_to_type: List<List<Text>> = [
  ["'", "‘", "’", "\u{2bb}", "\u{2bc}", "`", "´", "′"],
  ["-", "\u{2010}", "\u{2011}", "\u{2012}", "\u{2013}", "\u{2014}", "\u{2015}", "\u{2212}"],
  [""],
  ["''", "’’", "`´"],
  ["--", "–—"],
  ["\""],
  ["\u{201b}"],
  ["\u{2033}"],
  ["\u{2b9}"],
  ["\u{2bd}"],
  ["\u{2016}"],
  ["_"],
  ["."],
]

pub data MarkPair { one: Text, other: Text, are_one_mark: Bool }

pub fn mark_pairs() -> List<MarkPair> {
  marks = ways_to_type.flat_map(ways => ways)
  marks.flat_map(one => {
    marks.map(other => MarkPair {
      one,
      other,
      are_one_mark: ways_to_type.any(ways => ways.has(one) and ways.has(other)),
    })
  })
}
