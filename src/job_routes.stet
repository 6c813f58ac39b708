// The routes by which an operator submits a job.
import error
import json { Json }
import server/http { Created, Reply, Request, Response }
import server/verbs { Verbs }
import ./access { Operator }
import ./state { database, Job, JobName, PageSize, Seconds }

pub fn add_routes(edit router: http.Router<Text>) { router.write("POST /jobs", create) }

data NewJob is Json { name: JobName, stretch_size: PageSize = 1_000, lease_seconds: Seconds = 60 }

fn create(operator: Operator, request: Request, new: NewJob) -> Response {
  database.write(request, operator, (state, _) => {
    if state.jobs.has(new.name) {
      fail error.conflict("A job has that name.", code: "name_taken")
    }

    job = Job { stretch_size: new.stretch_size, lease_seconds: new.lease_seconds }
    state.jobs.insert(new.name, job)
    Created(new).respond()
  })
}
