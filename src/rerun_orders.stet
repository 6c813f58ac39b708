// An operator's order to put set-aside records back. Rules in main.stet prove that no route makes
// one up, so the promises can take it as the operator's own word.
import json { Json }
import ./access { Operator }
import ./record_keys { RecordKey }
import ./requests { KeyPage }

pub data Rerun is Json { keys: KeyPage }

// An order is for the record with one key, or for those that failed on one worker.
pub type Wanted = with_key(RecordKey) | failed_on(Text)

pub type RerunOrder { pub readonly job: Text, pub readonly wanted: Wanted }

// Returns an order for each key.
pub fn orders_in(_: Operator, job: Str, rerun: Rerun) -> List<RerunOrder> {
  claim result.size == rerun.keys.size
  claim every i, order in result {
    order.job == job and order.wanted == :with_key(rerun.keys[i])
  }

  rerun.keys.map(key => RerunOrder { job, wanted: :with_key(key) })
}

pub fn order_for_worker(_: Operator, job: Str, worker: Str) -> RerunOrder {
  claim result.job == job and result.wanted is :failed_on(name) and name == worker

  RerunOrder { job, wanted: :failed_on(worker) }
}
