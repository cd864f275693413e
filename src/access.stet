// Who may do what. Anyone who signs up is a customer, and each role includes those below it.
import server/verbs

pub const customer_role = 0
pub const estimator_role = 1
pub const owner_role = 2

pub type Owner = verbs.HasRole<Text, owner_role>
