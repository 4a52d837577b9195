import ./shelf
import ./walk/walk { Walk }

view Page() {
  <main>
    if not shelf.is_loading { <Walk lesson={shelf.open}/> }
  </main>
}
