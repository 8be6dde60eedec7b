import ./views/counter { Counter }
import ./views/queue { Queue }

view Page() {
  <div class="page dark">
    <main>
      <div class="street"><Queue/></div>
      <div class="worktop"><Counter/></div>
    </main>
  </div>
}
