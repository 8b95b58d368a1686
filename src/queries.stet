// Words the replies to maintainers' questions. Nothing here waits or changes the data.
import ./protocol { Query }
import ./state { State }

pub fn answer(state: State, query: Query) -> Text {
  match query {
    :summary => "OK projects={state.projects.size()}"
  }
}
