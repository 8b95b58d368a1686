// Words the replies to maintainers' questions. Nothing here waits or changes the data.
import ./projects { Day }
import ./protocol { Query }
import ./state { State }

pub fn answer(state: State, query: Query, today: Day) -> Text {
  match query {
    :summary => summary(state, today)
  }
}

fn summary(state: State, today: Day) -> Text {
  var active = 0, repeating = 0, dormant = 0
  for row in state.projects.all() {
    match row.value().standing(today) {
      :active => active += 1
      :repeating => repeating += 1
      :dormant => dormant += 1
    }
  }

  "OK active={active} repeating={repeating} dormant={dormant}"
}
