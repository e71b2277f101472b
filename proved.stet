// The package's rules, proved for every order of arrival. Nothing here runs, and users can't import
// it. The proofs are in proofs/, and are best read in this order:
//
// log.stet        The log of an arbiter's calls, and the terms that the rules use.
// plain.stet      An Arbiter's rules for delivery, lateness, the alarm and the counts.
// missing.stet    The lemmas behind the missing counts.
// wrapping.stet   A WrappingArbiter's rules for delivery, lateness, the alarm and the counts.
// numbering.stet  Which full number it gives each copy, and when a run starts.
// unwrapped.stet  That the two arbiters agree, under README.md's six conditions.
// no_panic.stet   That neither arbiter's `receive` panics.
//
// In each, the rules are the claims on the public types and functions. The rest is how they're
// proved. `stet prove` saves the proofs that took a long search in proofs/found/.

must be proved

import ./arbiter {
  Arbiter, Channel, Cycle, Frame, Outcome, PerChannel, Receipt, Skew, TimeWentBack, Validity,
  Window, WrappingArbiter, add_one,
}
import ./src/full_numbers { FullNumbers }

part proofs/log, proofs/missing, proofs/no_panic, proofs/numbering, proofs/plain, proofs/unwrapped
part proofs/wrapping
