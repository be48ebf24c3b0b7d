// The display in the waiting room. Anyone may see it, so it has ticket numbers and nothing else
// about a household.
import json { Json }
import server/http { Anyone }
import server/verbs { Verbs }
import ./catalog { Desk }
import ./queue
import ./state { database, State, Ticket }

pub fn add_routes(edit router: http.Router<Text>) { router.read("GET /board", show_board) }

pub data DeskView is Json { desk: Desk, title: Text, serving: List<Ticket>, waiting: Int }
pub data BoardView is Json { desks: List<DeskView> }

fn show_board(_: Anyone) -> BoardView { board_view(database.state()) }

// privacy.stet proves that no name changes this, so keep the handler's logic here.
pub fn board_view(state: State) -> BoardView {
  desks = Desk.all.map(desk => {
    DeskView {
      desk,
      title: desk.title,
      serving: queue.being_served(state, desk),
      waiting: queue.count_waiting(state, desk),
    }
  })

  BoardView { desks }
}
