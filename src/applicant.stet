// What the allocator knows of a team, with or without books.
import ./contact { Contact }
import ./protocol { Request }
import ./savings { Wait }

pub data Applicant {
  request: Request = Request {},  // The latest that it has sent.
  contact: Contact = Contact {},  // When any request last arrived from it.
  wait: Wait = Wait {},
}

// Whether all that has been heard from the teams is as it was.
pub spec fn differ_only_in_waits(applicants: [Applicant], before: [Applicant]) -> Bool {
  applicants.size == before.size and every team, each in applicants {
    each.request == before[team].request and each.contact == before[team].contact
  }
}
