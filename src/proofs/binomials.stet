part of binomials

pub proof fn pascals_rule(slots: Int, lit: Int) {
  require slots >= 0
  claim binomial(slots + 1, lit) == binomial(slots, lit) + binomial(slots, lit - 1)
}

pub proof fn edges_of_triangle(slots: Int, lit: Int) {
  require slots >= 0
  claim (binomial(slots, lit) == 0) == (lit < 0 or lit > slots)
  claim if lit == 0 or lit == slots { binomial(slots, lit) == 1 }

  if slots > 0 {
    edges_of_triangle(slots - 1, lit)
    edges_of_triangle(slots - 1, lit - 1)
  }
}

pub proof fn grows_with_slots(fewer: Int, more: Int, lit: Int) {
  require 0 <= fewer <= more
  decreases more
  claim binomial(fewer, lit) <= binomial(more, lit)

  if fewer < more { grows_with_slots(fewer, more - 1, lit) }
}

pub proof fn is_symmetric(slots: Int, lit: Int) {
  require slots >= 0
  claim binomial(slots, lit) == binomial(slots, slots - lit)

  if slots > 0 {
    is_symmetric(slots - 1, lit)
    is_symmetric(slots - 1, lit - 1)
  }
}

// A proof can't follow the loops that fill a table. So the build checks each table, in a constant
// like this one, and the proof starts from that.
const table_is_checked = follows_pascals_rule(coefficients)

fn follows_pascals_rule(rows: [[u64; 65]; 65]) -> Bool {
  (every slots in 0..65 { rows[0][slots] == 1 })
    and (every lit in 1..65 { rows[lit][0] == 0 })
    and every lit in 1..65 {
      every slots in 1..65 {
        rows[lit][slots] == rows[lit][slots - 1] + rows[lit - 1][slots - 1]
      }
    }
}

proof fn rule_gives_binomials(rows: [[u64; 65]; 65], slots: Int, lit: Int) {
  require 0 <= slots <= 64, 0 <= lit <= 64, follows_pascals_rule(rows)
  claim rows[lit][slots] == binomial(slots, lit)

  edges_of_triangle(slots, lit)
  if slots > 0 and lit > 0 {
    rule_gives_binomials(rows, slots - 1, lit)
    rule_gives_binomials(rows, slots - 1, lit - 1)
  }
}

proof fn table_is_right(slots: Int, lit: Int) {
  require 0 <= slots <= 64, 0 <= lit <= 64
  claim coefficients[lit][slots] == binomial(slots, lit)

  prove table_is_checked

  rule_gives_binomials(coefficients, slots, lit)
}

pub proof fn one_lit_slot(slots: Int) {
  require slots >= 0
  claim binomial(slots, 1) == slots

  if slots > 0 {
    one_lit_slot(slots - 1)
    edges_of_triangle(slots - 1, 0)
  }
}
