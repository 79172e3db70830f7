view Page() {
  <main class="flow"><h1>"Letters From Kilwa"</h1></main>
}
