// The lawyers' queue. For anyone else the query is refused, and they get the error page.
import icons { Icon }
import widgets/relative_time { RelativeTime }
import ../../src/queue { Request }
import ./layout { Shell }

const most_points_named = 8

view QueueScreen() at "/queue" in Shell {
  live requests = await Server.queue.list()
  live point_count = @requests.sum(request => request.point_names.size)

  <title>"To review"</title>
  <hgroup>
    <h1>"To review"</h1>
    if not @requests.is_empty() {
      contracts = @requests.size.with_noun("contract", "contracts")
      <p>"{@point_count.with_noun("point", "points")} in {contracts}, oldest draft first"</p>
    }
  </hgroup>
  if @requests.is_empty() {
    <div class="empty">
      <Icon name={icons.circle_check}/><p>"Nothing is waiting for a lawyer."</p>
    </div>
  }
  <div class="stack">
    for request in @requests { <RequestCard request={request}/> }
  </div>
}

view RequestCard(request: Request) {
  live named = min(request.point_names.size, most_points_named)

  <div class="request card stack">
    <div class="row">
      <div class="subject">
        <h2>{request.customer}</h2>
        <p class="muted">
          "{request.title} · {request.owner} · Draft {request.draft_number}, pasted "
          <RelativeTime at={request.pasted_at} is_past={true}/>
        </p>
      </div>
      <a class="button end" href="/contracts/{request.id}" aria-label="Review {request.customer}">
        "Review"<Icon name={icons.arrow_right}/>
      </a>
    </div>
    if not request.note.is_blank() { <p class="note">"“{request.note}”"</p> }
    <div class="row">
      for i, name in request.point_names[..@named] key i {
        <span class="badge warning">{name}</span>
      }
      if @named < request.point_names.size {
        <span class="muted">"and {request.point_names.size - @named} more"</span>
      }
    </div>
  </div>
}
