// Why the book won't record something, in a sentence for the person who tried.
pub table Refusal       | sentence: Str {
  gone                  | "That's no longer in the book. It may have been changed in another tab."
  no_name               | "Enter a name."
  name_taken            | "That name is already in the book. Add something to tell the two apart."
  already_there         | "That's how things already stand on that day."
  leader_outside        | "A leader has to be in the team on the day that they take over."
  no_customer           | "Enter the customer's name."
  no_sellers            | "Choose who made the sale."
  bad_shares            | "The shares have to add up to 100%, with each seller named once."
  in_future             | "That day hasn't come yet."
  installed_before_sale | "A kit can't be installed before it's sold."
  returned_too_early    | "A return can't come before the sale or its installation."
  visited_too_early     | "A visit can't come before the installation."
  already_installed     | "This kit has already been installed."
  already_returned      | "This sale has already been cancelled."
}
