import icons { Icon }
import site
import ./rules/history { Response, replay }
import ./views/cards { Cards }
import ./views/responses { Responses }

const config = site.Config { base: "./" }

var responses: List<Response> = [Response {}]
var now = Clock.now()
live history = replay(@responses, @now)

view Page() {
  <div class="page">
    <header class="masthead">
      <Icon name={icons.cookie} class="logo"/>
      <hgroup>
        <h1>"Where This Cookie Goes"</h1>
        <p>
          "Paste Set-Cookie headers to see which ones a browser keeps, and where it sends them."
        </p>
      </hgroup>
    </header>
    <main>
      <Responses
        responses={edit @responses}
        history={@history}
        on.remove={_ = @responses.remove(value)}
      />
      <Cards history={@history}/>
    </main>
  </div>
}
