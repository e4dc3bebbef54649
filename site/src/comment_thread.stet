// The coaches' comments on one answer.
import drafts
import editing { Draft }
import icons { Icon }
import widgets/dialog
import widgets/relative_time { RelativeTime }
import ../../src/comments
import ../../src/reading { Comment, Reading }
import ../../src/rows { Remark }

pub view CommentThread(answer: Reading, is_coach: Bool) {
  for comment in answer.comments { <CommentRow answer={answer} comment={comment}/> }
  if is_coach {
    <CommentForm answer={answer}/>
  } else if answer.comments.is_empty() {
    <small class="muted">"Your coach hasn't commented yet."</small>
  }
}

view CommentRow(answer: Reading, comment: Comment) {
  action remove() {
    skip if running

    if await dialog.confirm("Remove your comment?", accept: "Remove it", is_destructive: true) {
      await Server.comments.remove(answer.trainee_id, answer.exercise.number, comment.id)
    }
  }

  <div class="comment">
    <div class="row">
      <b><bdi>{comment.author}</bdi></b>
      <small class="muted"><RelativeTime at={comment.written_at} is_past={true}/></small>
      if comment.may_remove {
        <button class="ghost icon small end" aria-label="Remove your comment" on.click={remove()}>
          <Icon name={icons.trash}/>
        </button>
      }
    </div>
    <p dir="auto">{comment.text}</p>
  </div>
}

view CommentForm(answer: Reading) {
  var draft = Draft<Remark>.blank()
  live place = "{answer.trainee_id} {answer.exercise.number}"

  <form
    edits={edit @draft}
    key={@place}
    on.submit={
      await Server.comments.add(answer.trainee_id, answer.exercise.number, form)
      form.reset()
    }
  >
    <div>
      <textarea
        value={edit @draft}
        rows="1"
        aria-label="Comment for {answer.trainee_name} on exercise {answer.exercise.number}"
        placeholder="Write a comment…"
        dir="auto"
        required
      ></textarea>
    </div>
    <button>"Comment"</button>
    <drafts.Autosave name="comment {@place}"/>
  </form>
}
