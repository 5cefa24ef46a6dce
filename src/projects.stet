// Projects. A project is one book's translation into one language.
import error
import server/saved_state { Tx }
import server/store
import ./words { Phrase }

pub data Project { title: Phrase, language: Phrase, owner_id: Text }

data ProjectIndexes { owner: store.Index<Text> }

ProjectIndexes is store.Indexes<Text, Project> {
  fn add_keys(edit self, _id: Text, project: Project) { @owner.add(project.owner_id) }
}

pub type Projects {
  by_id: store.Table<Text, Project, store.InMemory, ProjectIndexes> = store.Table(),
}

pub Projects is store.Tables

pub fn Projects.new() -> Projects { Projects {} }

const max_projects_owned = 1_000

// Adds a project, which belongs to whoever the change is for.
pub fn Projects.create(edit self, tx: Tx, id: Str, title: Phrase, language: Phrase) {
  if @by_id.count_by(it => it.owner, tx.user_id) >= max_projects_owned {
    fail error.conflict("You own too many projects.", code: "too_many_projects")
  }

  @by_id.insert(id, Project { title, language, owner_id: tx.user_id })
}

// ## Rules for every change

pub fn Projects.only_owners_changed_projects(self, before: Projects, user_id: Str) -> Bool {
  @by_id.all_old_rows(before.by_id, project => project.owner_id == user_id)
    and @by_id.all_new_values(before.by_id, project => project.owner_id, id => id == user_id)
}
