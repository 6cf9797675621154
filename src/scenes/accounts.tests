// Accounts, and how long their tokens work.
import json
import tasks
import server/scenarios { Reply, TestClient, wait }
import ../main { with_server }
import ./helpers/houses { bungalow, cottage }
import ./helpers/pieces { sofa }
import ./helpers/requests { add_item, move_body, surveyed_move }
import ./helpers/staff { hire, office, with_token }

with main

test "only the office hands out tokens, and a new token ends the last one" {
  with_server(() => {
    ann = hire("ann", "surveyor")
    expect ann.post("/accounts/2/token", "").status() == 403
    expect office().post("/accounts/2/token", "").status() == 201
    expect ann.post("/accounts/2/token", "").status() == 401
  })
}

test "the admin isn't issued a token, since that couldn't end ADMIN_TOKEN" {
  with_server(() => {
    expect office().post("/accounts/1/token", "").status() == 409
    expect office().get("/accounts").status() == 200
  })
}

test "someone who has left can't read the moves" {
  with_server(() => {
    bo = hire("bo", "crew")
    expect bo.get("/moves").status() == 200 and bo.get("/accounts").status() == 403
    expect bo.delete("/accounts/2").status() == 403
    expect office().get("/accounts").json_at("items.1") == `{"id":2,"name":"bo","role":"crew"}`
    expect office().delete("/accounts/2").status() == 204
    expect bo.get("/moves").status() == 401
    expect office().delete("/accounts/1").status() == 409
  })
}

test "someone who has left can't get a new token by a request that they began earlier" {
  with_server(() => {
    (leaver, colleague) = (hire("di", "office"), hire("ed", "office"))
    statuses = tasks.map_index(2, i => {
      if i == 0 {
        return leaver.with_slow_body(2s).post("/accounts/3/token", "\{}").status()
      }

      wait(1s)
      office().delete("/accounts/2").status()
    })

    expect statuses == [401, 204]
    expect colleague.get("/accounts").status() == 200
  })
}

type Ending = new_token | deleted_account

fn Ending.send(self, account: Int) -> Reply {
  match self {
    :new_token => office().post("/accounts/{account}/token", "")
    :deleted_account => office().delete("/accounts/{account}")
  }
}

type AccountId = Int where 1 <= it <= 3
type Endings = List<(AccountId, Ending)> where it.size <= 6

data Issued { account: Int, client: TestClient, has_ended: Bool = false }

test "a token works until the office is told that it has ended, and never after" (
  endings: Endings,
) {
  set_time_limit(120s)
  with_server(() => {
    var tokens: List<Issued> = [
      Issued { account: 1, client: office() },
      Issued { account: 2, client: hire("di", "office") },
      Issued { account: 3, client: hire("bo", "crew") },
    ]
    for (account, ending) in endings {
      reply = ending.send(account)
      if account != 1 and tokens.any(token => token.account == account and not token.has_ended) {
        expect reply.status() < 300
      }

      if reply.status() < 300 {
        for edit token in tokens {
          if token.account == account { token.has_ended = true }
        }

        if ending is :new_token {
          tokens.push(Issued { account, client: with_token("new", reply.text_at("token")) })
        }
      }

      for token in tokens {
        expect token.client.get("/moves").status() == if token.has_ended { 401 } else { 200 }
      }
    }
  })
}

test "no write is saved once its token has ended, even if it began before that" {
  set_time_limit(120s)
  (method, path, body, status) = each([
    ("POST", "/accounts", `{"name":"fay","role":"office"}`, 201),
    ("POST", "/accounts/3/token", `{}`, 201),
    ("DELETE", "/accounts/3", `{}`, 204),
    ("POST", "/moves", move_body(), 201),
    ("PUT", "/moves/1", move_body(), 200),
    ("DELETE", "/moves/1", `{}`, 204),
    ("PUT", "/moves/1/homes/old", json.encode(bungalow()), 204),
    ("POST", "/moves/1/items", json.encode(sofa()), 201),
    ("PUT", "/moves/1/items/1", json.encode(sofa()), 204),
    ("DELETE", "/moves/1/items/1", `{}`, 204),
  ])

  ending = each(Ending.all)
  with_server(() => {
    (leaver, stayer) = (hire("di", "office"), hire("ed", "office"))
    _ = add_item(surveyed_move(bungalow(), cottage()), sofa())
    replies = tasks.map_index(2, i => {
      if i == 0 { return leaver.with_slow_body(2s).call(method, path, body) }
      wait(1s)
      ending.send(2)
    })

    expect replies[0].status() == 401 and replies[1].status() < 300
    expect stayer.with_slow_body(2s).call(method, path, body).status() == status
  })
}
