import sim
import ./testing/drawn_plazas { one_turn_short, solved_example }

type Action = search | stop | change | wait
type Actions = List<Action> where it.size <= 8

test "however she starts and stops searches, the last is answered for its own drawing" (
  actions: Actions,
) with Searches = Desk {} {
  var app = App.new(one_turn_short())
  simulate(
    only: [],
    () => tasks.cancel_when(
      () => {
        for action in actions + [:stop, :search] {
          match action {
            :search => if app.hand is :empty { app.start_search() }
            :stop => app.put_back()
            :change => if app.hand is :empty { app.toggle_fixed(0) }
            :wait => _ = tasks.sleep(1ms)
          }

          keep_up_with(edit app)
        }

        expect answered.wait_until(1m, () => Searches.reply() is not none)
        keep_up_with(edit app)
      },
      () => serve(),
    ),
  )

  expect app.hand is :suggestion
  expect app.survey.plaza == app.plaza.with_speaker(1, solved_example().groups[1].speaker)
}
