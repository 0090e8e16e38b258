import ../rules/samples { shell }
import ../rules/shells { Species }

// Duchess measures 90 mm, and lives in a murex that fits, which is her dream.
fn duchess_on(species: Species, size: Size) -> Text {
  var pool = Pool([90; 9], [shell(90, species: :murex); 9])
  find = pool.add_shell(shell(size, species: species))
  verdict(pool, :duchess, find)
}

test duchess_on {
  :murex, 89  => "A thimble"
  :murex, 97  => "Vulgarly big"
  :murex, 90  => "Mine will do"
  :star, 90   => "Too light"
  :conch, 90  => "Too narrow"
  :bubble, 90 => "Wrong shape"
}
