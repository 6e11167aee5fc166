// The POST command (RFC 3977, section 6.3.1).
import error
import uuid
import server/config
import server/listener { Connection }
import server/rules
import server/saved_state
import ./article_format { Rejection }
import ./state { database }
import ./timekeeping
import ./wire { send_line }

// The store would take posts until a connection that needs much memory is ended. Stopping this much
// sooner leaves room for the copies that are made as the largest post is saved or removed.
const spare_memory = 8 * article_format.max_article_size

// Receives an article, and accepts it only once it's on disk.
pub fn post(edit connection: Connection) {
  send_line(edit connection, "340 Send the article, and end it with a dot on a line of its own")
  text = wire.read_block(edit connection, article_format.max_article_size)
  response = save(text) catch e {
    match e {
      Rejection(rejection) => "441 {rejection.reason}"
      error.Error(failure) => {
        Log.line("can't save a post: {failure}")

        // The post may be on disk, so neither 240 nor 441 would be true.
        if not failure.had_no_effect() { fail listener.EndReason.aborted }
        "441 {Rejection.not_saved.reason}"
      }
    }
  }

  send_line(edit connection, response)
}

fn save(text: List<u8>?) -> Text {
  // A post is only acknowledged once it has been saved.
  claim if succeeds { saved_state.Database.change returned _ }

  whole_text = text else fail Rejection.too_large
  if not config.has_memory_for_growth(whole_text.size + spare_memory) {
    Log.line("can't save a post: memory is full")
    fail Rejection.not_saved
  }

  article = article_format.parse(whole_text, Clock.now(), uuid.v4(Random.bytes(16)))
  database.change(rules.no_caller(), (state, tx) => {
    claim if succeeds { state.keeps_all_of(old state) }

    state.add(article, timekeeping.clock(tx))
  })

  "240 {article.id} Article received"
}
