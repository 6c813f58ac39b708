// A coordinator for bulk conversions. Operators submit record keys, and workers claim stretches of
// them. NOTES.md lists the rules that must always hold, and README.md says what checks each.

import cores
import settings
import system
import server/config
import server/http
import server/saved_state
import server/saved_state_disk
import ./access
import ./claim_routes
import ./job_routes
import ./older_data
import ./report_routes
import ./rerun_orders { Rerun }
import ./roster
import ./set_aside_routes
import ./state { database }
import ./status_routes
import ./worker_reports { FailedBatch, Progress, Report, Split }
import ./worker_routes

// A report is only ever made of what its own request sent.
claim before Report.new(claim_id, news) inside http.run_route {
  any http.has_read<Text>(_, _, sent) returned _ { sent == claim_id } and match news {
    :progress(progress) => any http.has_read<Progress>(_, _, sent) returned _ { sent == progress }
    :split(split) => any http.has_read<Split>(_, _, sent) returned _ { sent == split }
    :failure(batch) => any http.has_read<FailedBatch>(_, _, sent) returned _ { sent == batch }
  }
}

// Orders to rerun records are only ever made for the job and the keys that their own request sent.
claim before rerun_orders.orders_in(_, job, rerun) inside http.run_route {
  any http.has_read<Text>(_, _, sent) returned _ { sent == job }
    and any http.has_read<Rerun>(_, _, sent) returned _ { sent == rerun }
}

// The same goes for a worker's name. Other routes are sent one too, but can't make an order of it.
claim before rerun_orders.order_for_worker(_, job, worker) inside http.run_route {
  any http.has_read<Text>(_, _, sent) returned _ { sent == job }
    and any http.has_read<http.WithSlashes>(_, _, sent) returned _ { sent.text == worker }
}

claim never uses rerun_orders.order_for_worker except [set_aside_routes.rerun_worker]

// Nothing but an operator's request to resume a worker does so.
claim never uses roster.Roster.resume except [worker_routes.resume]

fn add_routes(edit router: http.Router<Text>) {
  job_routes.add_routes(edit router)
  claim_routes.add_routes(edit router)
  report_routes.add_routes(edit router)
  status_routes.add_routes(edit router)
  set_aside_routes.add_routes(edit router)
  worker_routes.add_routes(edit router)
  router.health("/healthz", () => true)
}

fn main() {
  system.private_file_modes()  // so that this machine's other users can't read what it saves
  host = settings.host("HOST") else "127.0.0.1"
  port = settings.port("PORT") else 8080
  tokens = access.Tokens.from_settings()
  http_config = http.Config {
    max_body: 65_536,
    max_kept_response: claim_routes.max_reply_bytes,
    staff_role: access.operator_role,
  }

  // A worker may send an idempotency key with each of millions of requests. They're kept on disk.
  store_options = saved_state.Options { max_idempotency_keys_per_caller: system.no_limit }

  // Check the settings first, since opening the data may upgrade it, and that can't be undone.
  http_config.validate(host)
  with saved_state.Store = saved_state_disk.open(database, store_options) {
    older_data.enroll_old_workers()
    cores.each(config.core_count(port), _ => {
      http.serve(
        host,
        port,
        http_config,
        request => tokens.sign_in(request),
        http.coded_errors,
        add_routes,
        store: database.upkeep(),
      )
    })
  }
}
