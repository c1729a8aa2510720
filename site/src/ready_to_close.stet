// Whether a case can be closed with a finding. The desk has its Summary, and its screen its
// CaseFile.
import ../../src/cases { CaseFile, Summary }
import ../../src/folder { Status }

pub fn by_summary(case: Summary) -> Bool {
  is_ready(case.status, case.is_covered, case.is_in_doubt)
}

pub fn by_file(file: CaseFile) -> Bool { is_ready(file.status, file.is_covered, file.is_in_doubt) }

fn is_ready(status: Status, is_covered: Bool, is_in_doubt: Bool) -> Bool {
  status is :back and is_covered and not is_in_doubt
}
