// The names of loans.
//
// Each borrowed copy carries its Loan, and a Loan carries its own terms, so all of its copies have
// the same terms. The kernel records only where those copies are now (whereabouts.stet), so a loan
// with none left costs nothing.

import ./numbers { out_of_numbers }

// Twice the number of loans that came before it, plus 1 if it's read-only.
pub type Loan = distinct u64

const max_loans = u64(1) << 63

pub type Loans { issued: u64 = 0 }
  claim @issued <= max_loans

pub fn Loans.new() -> Loans { Loans {} }

pub fn Loans.issue(edit self, read_only: Bool) -> Loan {
  claim is_read_only(result) == read_only
  claim @has_issued(result) and not (old self).has_issued(result) and @keeps_names(old self)
  claim never panics except [out_of_numbers]

  if @issued == max_loans { out_of_numbers("loans") }
  @issued += 1
  Loan(2 * (@issued - 1) + u64(read_only))
}

pub fn is_read_only(loan: Loan) -> Bool { u64(loan) % 2 == 1 }

pub spec fn Loans.has_issued(self, loan: Loan) -> Bool { u64(loan) / 2 < @issued }

pub spec fn Loans.keeps_names(self, before: Loans) -> Bool {
  every loan: Loan {
    if before.has_issued(loan) { @has_issued(loan) }
  }
}
