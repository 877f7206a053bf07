import icons { Icon }
import site
import ./rules/history { Response, replay }
import ./rules/question { Question }
import ./views/answer { Answer }
import ./views/asking { QuestionForm }
import ./views/cards { Cards }
import ./views/reach_tree { Reach }
import ./views/responses { Responses }

const config = site.Config { base: "./" }

var responses: List<Response> = [Response {}]
var question = Question {}
var now = Clock.now()
live history = replay(@responses, @now)

view Page() {
  <div class="page">
    <header class="masthead">
      <Icon name={icons.cookie} class="logo"/>
      <hgroup>
        <h1>"Where This Cookie Goes"</h1>
        <p>
          "Paste Set-Cookie headers to see which ones a browser keeps, and where it sends them."
        </p>
      </hgroup>
    </header>
    <main>
      <Responses
        responses={edit @responses}
        history={@history}
        on.remove={_ = @responses.remove(value)}
      />
      <section id="request" aria-labelledby="request-title">
        <header><h2 id="request-title">"What the browser sends back"</h2></header>
        <QuestionForm question={edit @question}/>
        if @question.request() is some(asked) {
          <Answer history={@history} asked={asked}/>
        } else {
          <p class="empty">"Give the request’s address to see which cookies go with it."</p>
        }
      </section>
      <Reach
        history={@history}
        asked={@question.request()?.address}
        on.pick={@question.aim_at(value.host, value.path)}
      />
      <Cards history={@history}/>
    </main>
  </div>
}
