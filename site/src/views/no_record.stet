// For an address whose record has been deleted, or never was.
pub view NoRecord(kind: Str, list: Href) {
  <title>"Not found · Otzar"</title>
  <div class="empty">
    <h1>"There's no such {kind}"</h1>
    <p>"It may have been deleted."</p>
    <a href={list}>"Back to the list"</a>
  </div>
}
