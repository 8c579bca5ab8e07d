// The stored data, and the rules that every change to it has to follow.
import server/saved_state { Tx }
import server/store
import ./site { Role, Site, SiteIndexes }

const max_sites_per_founder = 100

pub type State { pub sites: store.Table<Text, Site, store.InMemory, SiteIndexes> = store.Table() }
pub State is store.Tables

pub const database = saved_state.Database<State>.new()

// Returns none if there's no such site, or the member isn't in its crew.
pub fn State.role(self, site_id: Str, member_id: Str) -> Role? {
  site = try @sites.get(site_id)
  site.crew.get(member_id)
}

pub State is saved_state.Stored {
  keeps_members = true

  fn rules(before: State, after: State, edit tx: Tx) {
    // A new table won't compile until it's listed here.
    State { sites } = after

    by_manager = sites.all_changes(before.sites, (id, old_site, new_site) => {
      if old_site is none {
        new_site?.founder == tx.user_id
      } else {
        before.role(id, tx.user_id) == :manager
      }
    })

    tx.guard_rule("only a site's managers can change it", by_manager)

    tx.guard_rule(
      "a member founds at most 100 sites",
      sites.count_by(it => it.founder, tx.user_id) <= max_sites_per_founder,
      message: "You have too many sites.",
    )
  }
}
