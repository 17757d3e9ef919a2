// The best score for each work order, which the browser keeps.
import storage
import ./rules/work_order { WorkOrder }

live saved = storage.slot("best-scores", Map<Text, Int>())

pub fn best(order: WorkOrder) -> Int? { @saved.value.get(order.name) }

pub fn record(order: WorkOrder, resemblance: Int) {
  @saved.change(it => it[order.name] = max(resemblance, it.get(order.name) else 0))
}
