import widgets/toasts
import widgets/tooltips
import ./session
import ./views/advice { Advice }
import ./views/bench { Bench }
import ./views/cabinet { Cabinet }
import ./views/diary { Diary }
import ./views/glass { Glass }
import ./views/roster { Roster }
import ./views/top_bar { TopBar }
import ./views/welcome { Welcome }

view Page() {
  <div class="page dark">
    <TopBar/>
    <main>
      <div class="tank-side">
        <Glass/>
        if not session.has_begun { <Welcome/> }
        <Advice/>
        <Bench/>
      </div>
      <div class="notes-side"><Roster/><Diary/></div>
      <Cabinet/>
    </main>
    <toasts.ToastList/>
    <tooltips.Tooltips/>
  </div>
}
