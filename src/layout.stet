// Works out the order from the requests alone.
import ./refusals { Refusal }
import ./requests { Request }

pub data Layout { order: List<Text>, positions: Map<Text, Size> }

// Ties are settled by the order of the requests, so the caller keeps them sorted by key.
pub fn settle(requests: [Request]) -> Layout fails Refusal {
  order = requests.sorted_by(request => request.phase).map(request => request.key)
  var positions = Map<Text, Size>()
  for position, key in order { positions[key] = position }
  Layout { order, positions }
}
