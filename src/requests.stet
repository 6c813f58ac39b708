// What requests to several routes have in common.
import error
import server/http
import ./record_keys { RecordKey }
import ./state { max_page_size, PageSize, State }

pub data Paging is http.Query { cursor: Text = "", limit: PageSize = 100 }

pub type KeyPage = List<RecordKey> where 1 <= it.size <= max_page_size

// This has room for a full page of the longest keys, even if JSON escapes every byte.
pub const large_body = http.Options { max_body: 16 << 20, cpu: 5s }

// Refuses a request that names an unknown job.
pub fn check_job(state: State, job: Str) {
  claim succeeds == state.jobs.has(job)

  if not state.jobs.has(job) { fail error.not_found() }
}
