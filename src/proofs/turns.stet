// Lemmas for the claims in turns.stet.
part of turns

proof fn a_turn_apart(a: Int, b: Int, digits: Int, divisions: Int) {
  require divisions > 0, shows(a, digits, divisions), shows(b, digits, divisions)
  claim a == b or (a - b).abs() >= divisions
}

proof fn rival_rules_out(position: Int, rival: Int, digits: Int, guess: Int, divisions: Int) {
  require divisions > 0, rival != position, shows(rival, digits, divisions)
  require (rival - guess).abs() <= (position - guess).abs() + 1
  claim not is_most_plausible(position, digits, guess, divisions)
}

proof fn offsets_cancel(a: Int, b: Int, offset: Int, divisions: Int) {
  require divisions > 0
  claim ((a + offset).floor_mod(divisions) - (b + offset).floor_mod(divisions)).floor_mod(divisions)
    == (a - b).floor_mod(divisions)
}
