import ./levels { term }
import ./stage { Stage }

view Page() {
  <main class="flow">
    <h1>"The Homework Bites Back"</h1>
    <Stage home={term[0].home}/>
  </main>
}
