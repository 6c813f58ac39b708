// An operator's order to put one set-aside record back. A rule in main.stet proves that no route
// makes one up, so the promises can take it as the operator's own word.
import json { Json }
import ./access { Operator }
import ./job_routes { KeyPage }
import ./record_keys { RecordKey }

pub data Rerun is Json { keys: KeyPage }

pub type RerunOrder { pub readonly job: Text, pub readonly key: RecordKey }

// Returns an order for each key. There's no other way to make one.
pub fn orders_in(_: Operator, job: Str, rerun: Rerun) -> List<RerunOrder> {
  claim result.size == rerun.keys.size
  claim every i, order in result { order.job == job and order.key == rerun.keys[i] }

  rerun.keys.map(key => RerunOrder { job, key })
}
