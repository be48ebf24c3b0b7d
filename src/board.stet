// The display in the waiting room. Anyone may see it, so it has ticket numbers and nothing else
// about a household.
import json { Json }
import server/http { Anyone }
import server/verbs { Verbs }
import ./catalog { Desk }
import ./queue
import ./state { database, State, Ticket }

pub fn add_routes(edit router: http.Router<Text>) { router.read("GET /board", show_board) }

pub data DeskView is Json { desk: Desk, title: Text, serving: List<Ticket>, waiting: Int }
pub data BoardView is Json { desks: List<DeskView> }

fn show_board(_: Anyone) -> BoardView { board_view(database.state()) }

// privacy.stet proves that no name changes this, so keep the handler's logic here.
pub fn board_view(state: State) -> BoardView {
  claim result.desks.size == Desk.all.size and every at, shown in result.desks {
    shown.desk == Desk.all[at]
      and shown.title == shown.desk.title
      and shown.serving == queue.being_served(state, shown.desk)
      and shown.waiting == min(queue.in_queue(state, shown.desk).size(), queue.most_counted)
  }

  desks = Desk.all.map(desk => {
    DeskView {
      desk,
      title: desk.title,
      serving: queue.being_served(state, desk),
      waiting: queue.count_waiting(state, desk),
    }
  })

  BoardView { desks }
}
