// Asks Python's unicodedata what letters are made of. decomposer.py answers the port.

pub port Decomposer {
  // Returns each letter's compatibility decomposition (NFKD), in the same order.
  decompose(letters: [Text]) readonly -> List<Text>
    guarded claim result.size == letters.size
}
