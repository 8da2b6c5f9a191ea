// Asks the manager whose specimen she found on a grid.
import text_search
import widgets/combobox
import widgets/dialog
import ../../share/layouts { grid_name }
import ../../src/cards { GridCard }
import ../../src/grids
import ./grid_words { full_name }
import ./layout { FormButtons }

// Typing finds the rest.
const most_options = 30

// `on.name` is given none if she can't tell.
pub view NamingDialog(grid: Int, on.name: Int?, on.close) {
  var search = ""
  live cards = Server.grids.list()
  live heading = "Whose specimen is on {grid_name(grid)}?"

  fn record(named: Int?) { await on.name(named) }

  <dialog.Dialog aria-label={@heading} on.close={on.close()}>
    // allow(unchecked-edit): The field starts blank, and the finding is sent with a Seen.
    <form key={grid} on.submit={await record(form)}>
      <h2>{@heading}</h2>
      <div>
        <label>
          "It belongs to"
          <combobox.SearchableSelect
            name="named"
            options={@cards.map(all => options(all, grid, @search))}
            no_options="No other grid has that number or name."
            on.search={@search = value}
          />
        </label>
      </div>
      <p class="hint">"If you can only tell that it's wrong, leave this blank."</p>
      <FormButtons accept="Record the finding" on.cancel={on.close()}/>
    </form>
  </dialog.Dialog>
}

// The grids that are in doubt come first.
fn options(cards: [GridCard], grid: Int, search: Str) -> List<combobox.Option> {
  var others = cards.filter(it => it.number != grid and text_search.contains(full_name(it), search))
  others.sort_by(card => card.mark is :unmarked)
  others.truncate(most_options)
  others.map(card => combobox.Option { value: "{card.number}", label: full_name(card) })
}
