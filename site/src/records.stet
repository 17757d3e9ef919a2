// The best score for each work order, which the browser keeps.
import json { Json }
import storage
import ./rules/work_order { WorkOrder }

type BestScores = distinct Map<Text, Int>
BestScores is Json

live saved = storage.slot("best-scores", BestScores(Map()))

pub fn best(work_order: WorkOrder) -> Int? { @saved.value.value.get(work_order.name) }

pub fn record(work_order: WorkOrder, resemblance: Int) {
  @saved.change(
    it => it.value[work_order.name] = max(resemblance, it.value.get(work_order.name) else 0)
  )
}
