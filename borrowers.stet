// The table entries that are copies of each loan.

import ./descriptors { Fd, Table }
import ./loans { Loan }
import ./processes { Pid }
import ./whereabouts { Whereabouts }

pub type Borrowers = Whereabouts<(Pid, Fd)>

// Records whichever of a process's new descriptors are borrowed.
internal fn add_entries(edit index: Borrowers, pid: Pid, open: Table, numbers: [Fd]) {
  proved require every fd: Fd { numbers.count_of(fd) <= 1 }
  proved require every loan: Loan, fd: Fd { index.count(loan, (pid, fd)) <= 1 }
  claim every loan: Loan, other: Pid, fd: Fd {
    index.count(loan, (other, fd))
      == (old index).count(loan, (other, fd))
        + if other == pid and open.reference(fd)?.loan == loan { numbers.count_of(fd) } else { 0 }
  }

  claim never panics

  for done, number in numbers {
    invariant every loan: Loan, other: Pid, fd: Fd {
      index.count(loan, (other, fd))
        == (old index).count(loan, (other, fd))
          + if other == pid and open.reference(fd)?.loan == loan {
            numbers[..done].count_of(fd)
          } else {
            0
          }
    }

    if open.reference(number)?.loan is some(loan) { index.add(loan, (pid, number)) }
  }
}

// Records that a process's whole table has gone.
internal fn remove_table(edit index: Borrowers, pid: Pid, open: Table) {
  proved require every loan: Loan, fd: Fd {
    index.count(loan, (pid, fd)) == Int(open.reference(fd)?.loan == loan)
  }

  claim every loan: Loan, other: Pid, fd: Fd {
    index.count(loan, (other, fd))
      == if other == pid { 0 } else { (old index).count(loan, (other, fd)) }
  }

  claim never panics

  for done, entry in open.entries {
    invariant every loan: Loan, other: Pid, fd: Fd {
      index.count(loan, (other, fd))
        == if other == pid and Int(fd) < done { 0 } else { (old index).count(loan, (other, fd)) }
    }

    if descriptors.reference_in(entry)?.loan is some(loan) {
      index.remove(loan, (pid, Fd(done)), 1)
    }
  }
}
