import ./rules/history { Response, replay }
import ./views/cards { Cards }
import ./views/responses { Responses }

var response = Response {}
var now = Clock.now()
live history = replay([@response], @now)

view Page() {
  <main>
    <Responses response={edit @response}/>
    <Cards history={@history}/>
  </main>
}
