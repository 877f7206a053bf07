// Where the Set-Cookie lines are pasted.
import extra/code_view { CodeField }
import ../rules/history { Response }

pub view Responses(edit response: Response) {
  <section id="responses" aria-labelledby="responses-title">
    <h2 id="responses-title">"What the server sent"</h2>
    <label>"Response from" <input value={edit @response.address}/></label>
    <CodeField aria-label="Set-Cookie lines" value={edit @response.lines}/>
  </section>
}
