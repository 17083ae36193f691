// The algebra behind the promises in verdict.stet.
part of verdict

// Errors of e on line i and f on line j never move all three sums as one of g on line k does.
pub proof fn two_errors_are_not_one(i: Int, e: Int, j: Int, f: Int, k: Int, g: Int) {
  require 0 < i < j <= max_lines, 0 < k <= max_lines
  require not congruent(e, 0), not congruent(f, 0)

  spec plain = e + f - g
  spec weighted = i * e + j * f - k * g
  spec squared = i * i * e + j * j * f - k * k * g
  claim not (congruent(plain, 0) and congruent(weighted, 0) and congruent(squared, 0))

  if congruent(plain, 0) and congruent(weighted, 0) and congruent(squared, 0) {
    if k == i { isolate(j, f, i, e, k, g) } else { isolate(i, e, j, f, k, g) }
  }
}

// The three sums can be combined so that lines j and k drop out, which leaves line i's error alone.
proof fn isolate(i: Int, e: Int, j: Int, f: Int, k: Int, g: Int) {
  require 0 < i <= max_lines, 0 < j <= max_lines, 0 < k <= max_lines, i != j, i != k

  spec plain = e + f - g
  spec weighted = i * e + j * f - k * g
  spec squared = i * i * e + j * j * f - k * k * g

  require congruent(plain, 0), congruent(weighted, 0), congruent(squared, 0)

  claim congruent(e, 0)

  // This is the combination.
  prove (i - j) * ((i - k) * e) == squared - (j + k) * weighted + j * k * plain
  modular.cancel(i - j, (i - k) * e)
  modular.cancel(i - k, e)
}

proof fn one_error_moves_two_sums(typed: [Cents], footer: Totals, at: Size, correct: Cents) {
  require typed.size <= max_lines, explains(:miscopied(at, correct), typed, footer)
  claim Totals.of(typed).plain != footer.plain, Totals.of(typed).weighted != footer.weighted

  slips.sums_after_replacing(typed, at, correct)
  if Totals.of(typed).weighted == footer.weighted { modular.cancel(at + 1, correct - typed[at]) }
}
