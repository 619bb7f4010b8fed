// Why an entry, or a change to the list of batches, is refused.

pub type Refusal =
  | time_taken
  | before_start
  | start_too_late
  | no_such_reading
  | changed_since
  | start_is_needed
  | in_future
  | put_back_too_soon
  | overlap
  | draining_changed
  | spell_changed
  | batch_sown
  | batch_deleted
  | batch_reopened
  | no_room
  | name_length
  | name_taken
  | sprouting_closed
  // These three refuse a reading that's for several batches.
  | time_taken_in(name: Text)
  | before_start_of(name: Text)
  | one_has_gone
  // These two refuse a new time for one.
  | new_time_taken_in(name: Text)
  | new_time_before(name: Text)

pub table Refusal.reason(self) -> Text {
  :time_taken              => "There's already a reading for that minute."
  :before_start            => "That's before the seed went in the water."
  :start_too_late          => "The soak has to start before its other readings."
  :no_such_reading         => "That reading is no longer in the log."
  :changed_since           => "That reading has been changed in another tab. Check it in the log."
  :start_is_needed         => "The first reading starts the soak, so it has to stay."
  :in_future               => "That time is in the future."
  :put_back_too_soon       => "The seed has to go back in after it was drained."
  :overlap                 => "That would overlap another spell out of the water."
  :draining_changed        => "The draining has been changed or unticked in another tab. Check it again."
  :spell_changed           => "That spell has been changed or removed in another tab. Check it again."
  :batch_sown              => "That batch has been sown. To change it, reopen it from Past batches."
  :batch_deleted           => "That batch has been deleted."
  :batch_reopened          => "That batch has been reopened already."
  :no_room                 => "Six batches are under way already. Sow or delete one first."
  :name_length             => "A name needs 1 to 30 characters."
  :name_taken              => "Another batch that's under way has that name."
  :sprouting_closed        => "A batch can't be marked as sown until its sprouting is open."
  :time_taken_in(name)     => "{name} already has a reading for that minute, so no batch got this one."
  :before_start_of(name)   => "That's before {name} went in the water, so no batch got the reading."
  :one_has_gone            => "One of those batches has been sown or deleted in another tab, so none got the reading."
  :new_time_taken_in(name) => "{name} already has a reading for that minute, so no batch was changed."
  :new_time_before(name)   => "That's before {name} went in the water, so no batch was changed."
}
