// Why the book won't record something.
import ./dates { Day, day_text }

pub type Refusal =
  | gone
  | no_name
  | name_taken
  | already_there
  | leader_outside
  | form_outdated
  | no_customer
  | account_taken
  | no_sellers
  | bad_shares
  | no_day
  | bad_installation_year
  | in_future
  | installed_before_sale
  | returned_too_early
  | visited_too_early
  | already_installed
  | already_returned
  | month_paid
  | month_not_over
  | earlier_month_unpaid
  | figures_changed
  | preview_outdated
  | import_ended
  | import_replaced
  | no_figure
  | window_too_short
  | tiers_out_of_order
  | book_unread
  | book_changed
  | not_saved
  | not_a_backup
  | backup_from_future
  | backup_lacks_pay
  | not_picked(typed: Text)
  | bad_figure(typed: Text, least: Int, most: Int)
  | second_move(agent: Text, from: Day, entry: Text)
  | second_appointment(team: Text, from: Day, entry: Text)

// The reason, for the person who tried.
pub table Refusal.sentence(self) -> Text {
  :gone                                  => "That's no longer in the book. It may have been changed in another tab."
  :no_name                               => "Enter a name."
  :name_taken                            => "That name is already in the book. Add something to tell the two apart."
  :already_there                         => "That's how things already stand on that day."
  :leader_outside                        => "A leader has to be in the team on the day that they take over."
  :form_outdated                         => "This has been changed in another tab. Close this form, and open it again."
  :no_customer                           => "Enter the customer's name."
  :account_taken                         => "Another sale already has that account number."
  :no_sellers                            => "Choose who made the sale."
  :bad_shares                            => "The shares have to add up to 100%, with each seller named once."
  :no_day                                => "Enter the date."
  :bad_installation_year                 => "That installation date can't be right. Check its year."
  :in_future                             => "That day hasn't come yet."
  :installed_before_sale                 => "A kit can't be installed before it's sold."
  :returned_too_early                    => "A return can't come before the sale or its installation."
  :visited_too_early                     => "A visit can't come before the installation."
  :already_installed                     => "This kit has already been installed."
  :already_returned                      => "This sale has already been cancelled."
  :month_paid                            => "That month has been paid, so it can't change."
  :month_not_over                        => "A month can't be paid until it's over."
  :earlier_month_unpaid                  => "Months are paid in order, and an earlier one is still open."
  :figures_changed                       => "The figures have changed since you looked at them. Check them and try again."
  :preview_outdated                      => "The book has changed since you looked, so nothing was saved. This is a fresh preview."
  :import_ended                          => "That import can't be undone any more. In another tab, it has been undone already, or a sale or a visit has changed."
  :import_replaced                       => "Another tab has replaced that import with a different one, so nothing was undone."
  :no_figure                             => "Fill in every figure."
  :window_too_short                      => "A sale has to stay open to reversal at least until its milestone."
  :tiers_out_of_order                    => "Each tier needs more kits and a larger bonus than the one before it."
  :book_unread                           => "Your saved book can't be read, so nothing can be changed. Try reloading."
  :book_changed                          => "The book has just been changed in another tab. Look at it, and try again."
  :not_saved                             => "The browser couldn't save that, so nothing has changed. The device may be full."
  :not_a_backup                          => "That file isn't a backup of a commission book, or it's damaged."
  :backup_from_future                    => "That backup has paid a month that isn't over yet. Check this computer's date."
  :backup_lacks_pay                      => "That backup would change or remove statements that have been paid, so it can't be restored here."

  :not_picked(typed)                     => "“{typed}” is typed under Sold by, but hasn't been picked. Pick an agent from the list, or clear it."
  :bad_figure(typed, least, most)        => "“{typed}” can't be used. Enter a whole number from {least} to {most.with_commas()}."
  :second_move(agent, from, entry)       => "{agent} already has a move from {day_text(from)}: {entry}. Remove it first."
  :second_appointment(team, from, entry) => "{team} already has an appointment from {day_text(from)}: {entry}. Remove it first."
}
