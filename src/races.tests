// Calls that arrive together.
import calls { ExportCall }
import tasks
import server/scenarios { Reply, TestClient }
import ./office { Office }

// Each client sends its call at the same moment, and the replies are in the order of `sent`. The
// whole test is run again for each order of events that's tried.
pub fn race(sent: [(TestClient, ExportCall<()>)]) -> List<Reply> {
  simulate(only: [], () => tasks.map_index(sent.size, i => sent[i].0.post_call(sent[i].1)))
}

// The office's manager sends `call` just as Max, another manager, does.
pub fn race_two_managers(firm: Office, call: ExportCall<()>) -> List<Reply> {
  race([(firm.manager, call), (firm.managed_by("max").manager, call)])
}

pub fn count_accepted(replies: [Reply]) -> Int { replies.count(reply => reply.status() == 200) }
