import ./levels { term }
import ./routes { Routes }
import ./stage { Stage }

view Page() {
  <main class="flow">
    <h1>"The Homework Bites Back"</h1>
    <Stage routes={Routes(term[0].home)} position={term[0].start}/>
  </main>
}
