// The line below covers every function of the package, and so any that a user can reach. It only
// covers what's imported because this file is named proved.stet.
//
// In periodic.stet it would cover the same code, but `stet add` would then spend a minute proving
// that again for each user.

must only panic explicitly

import ./periodic
