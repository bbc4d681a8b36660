// The lists that a first visit shows. They have each of the common kinds of damage.

pub const reading = """
  Title,Author,ISBN
  Jane Eyre,Charlotte Brontë,9.78014E+12
  To Kill a Mockingbird,Harper Lee,61120081
  Beloved,Toni Morrison,1400033411
  Circe,Madeline Miller,9780316565347
  Pachinko,Min Jin Lee,9781455563937
  The Remains of the Day,Kazuo Ishiguro,0679781725
  Things Fall Apart,Chinua Achebe,385474547
  Piranesi,Susanna Clarke,9.78164E+12
  The Handmaid's Tale,Margaret Atwood,038549081X
  Pride and Prejudice,Jane Austen,978-0-14-143951-8
  Braiding Sweetgrass,Robin Wall Kimmerer,1571313567
  Frankenstein,Mary Shelley,9780486282114
  The Kite Runner,Khaled Hosseini,9781594480003
  Beloved,Toni Morrison,9781400033416
  The Left Hand of Darkness,Ursula K. Le Guin,9780441478125
  The Midnight Library,Matt Haig,9780525559474
  1984,George Orwell,9.780451524935E+12
  Station Eleven,Emily St. John Mandel,
  """

pub const holdings = """
  Title,Shelf,ISBN
  1984,FIC ORW,0451524934
  Beloved,FIC MOR,9781400033416
  Circe,FIC MIL,9780316556347
  Emma,CLASSIC AUS,0141439580
  Frankenstein,CLASSIC SHE,9780141439471
  The Great Gatsby,CLASSIC FIT,9780743273565
  The Handmaid's Tale,FIC ATW,9780385490818
  Jane Eyre,CLASSIC BRO,9780141441146
  The Kite Runner,FIC HOS,1594480001
  The Left Hand of Darkness,SF LEG,0-441-47812-3
  Pride and Prejudice,CLASSIC AUS,0141439513
  The Remains of the Day,FIC ISH,9780679731726
  Station Eleven,SF MAN,9780804172448
  To Kill a Mockingbird,FIC LEE,9780061120084
  Wuthering Heights,CLASSIC BRO,9780141439556
  """
