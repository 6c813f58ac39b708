// What a worker's request says about one of its claims. A rule in main.stet proves that no route
// makes a report up or alters one, so the promises can take it as the worker's own word.
import json { Json }
import ./record_keys { Position }
import ./stretch { Reason }

pub data Progress is Json { done_to: Position }
pub data Split is Json { done_to: Position, at: Position }
pub data FailedBatch is Json { done_to: Position, failed_to: Position, reason: Reason }

pub type News = progress(Progress) | split(Split) | failure(FailedBatch)

pub fn News.done_to(self) -> Position {
  match self {
    :progress(progress) => progress.done_to
    :split(split) => split.done_to
    :failure(batch) => batch.done_to
  }
}

pub type Report { pub readonly claim_id: Text, pub readonly news: News }

pub fn Report.new(claim_id: Str, take news: News) -> Report {
  claim result.claim_id == claim_id and result.news == old news

  Report { claim_id, news }
}
