// The stored data, and the rules that every change to it has to pass.
import error
import json { Json }
import server/saved_state { Tx }
import server/store

pub type TokenName = Text where 1 <= it.size <= 100

// What a token is for. `role` is the server library's number for it, and isn't a rank.
pub table Scope | role: Int {
  read          | 1
  write         | 2
}

pub Scope is Json

// Only a token's hash is stored, so the data folder holds nothing to sign in with.
pub data Token { name: TokenName, scope: Scope, hash: Text }

pub data TokenIndexes { pub hash: store.Index<Text> }

TokenIndexes is store.Indexes<Text, Token> {
  fn add_keys(edit self, _id: Text, token: Token) { @hash.add_unique(token.hash) }
}

pub type State {
  pub tokens: store.Table<Text, Token, store.InMemory, TokenIndexes> = store.Table(),  // by id
}

pub State is store.Tables

pub const database = saved_state.Database<State>.new()

pub State is saved_state.Stored {
  fn rules(_before: State, after: State, edit _tx: Tx) { State { tokens: _ } = after }

  // Stops a write whose token was revoked after it signed in.
  fn check_caller(self, user: saved_state.AppUser, _now: Moment) {
    hash = user.key_hash else return
    if @tokens.find(it => it.hash, hash) is none { fail error.new(401, code: "token_revoked") }
  }
}
