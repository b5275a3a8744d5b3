phrase,kind,value
probably,doubt,probable
presumably,doubt,probable
likely,doubt,probable
most likely,doubt,probable
almost certainly,doubt,probable
apparently,doubt,probable
prob.,doubt,probable
attributed,doubt,attributed
attributed to,doubt,attributed
attrib.,doubt,attributed
attrib. to,doubt,attributed
attr.,doubt,attributed
attr. to,doubt,attributed
ascribed to,doubt,attributed
possibly,doubt,possible
perhaps,doubt,possible
poss.,doubt,possible
maybe,doubt,possible
reputedly,doubt,possible
reportedly,doubt,possible
allegedly,doubt,possible
supposedly,doubt,possible
said to be,doubt,possible
said to have been,doubt,possible
thought to be,doubt,possible
believed to be,doubt,possible
by tradition,doubt,possible
traditionally,doubt,possible
doubtful,doubt,possible
uncertain,doubt,possible
unverified,doubt,possible
formerly attributed to,doubt,rejected
previously attributed to,doubt,rejected
once attributed to,doubt,rejected
wrongly attributed to,doubt,rejected
erroneously,doubt,rejected
not,doubt,rejected
workshop of,relation,workshop
studio of,relation,workshop
workshop,relation,workshop
studio,relation,workshop
his workshop,relation,workshop
her workshop,relation,workshop
circle of,relation,circle
circle,relation,circle
school of,relation,school
school,relation,school
follower of,relation,follower
follower,relation,follower
pupil of,relation,pupil
pupil,relation,pupil
imitator of,relation,imitator
imitator,relation,imitator
manner of,relation,manner
style of,relation,manner
after,relation,copy
copy after,relation,copy
copy of,relation,copy
made by,role,maker
made,role,maker
painted by,role,painter
painted,role,painter
designed by,role,designer
designed,role,designer
engraved by,role,engraver
engraved,role,engraver
printed by,role,printer
printed,role,printer
carved by,role,carver
carved,role,carver
cast by,role,founder
cast,role,founder
decorated by,role,decorator
decorated,role,decorator
and,and,
or,or,
to,to-owner,
by,to,
acquired by,to-owner,
sold to,to,sale
bought by,to,sale
purchased by,to,sale
given to,to,gift
gift to,to,gift
presented to,to,gift
donated to,to,gift
bequeathed to,to,bequest
bequest to,to,bequest
inherited by,to,inheritance
commissioned by,to,commission
confiscated by,to,seizure
seized by,to,seizure
looted by,to,seizure
restituted to,to,restitution
transferred to,to,transfer
from,from,
acquired from,from,
bought from,from,sale
purchased from,from,sale
gift of,from,gift
gift from,from,gift
bequest of,from,bequest
inherited from,from,inheritance
commissioned from,from,commission
confiscated from,from,seizure
seized from,from,seizure
sold by,by,sale
given by,by,gift
presented by,by,gift
donated by,by,gift
bequeathed by,by,bequest
from whom,whom,
by whom sold,whom,sale
by whom given,whom,gift
by whom presented,whom,gift
by whom bequeathed,whom,bequest
through,through,
via,through,
at,through,
sale,through,sale
his sale,through,sale
her sale,through,sale
sold,through,sale
sold at,through,sale
sold through,through,sale
bought at,through,sale
purchased at,through,sale
estate sale,estate-sale,
his estate sale,estate-sale,
her estate sale,estate-sale,
posthumous sale,estate-sale,
purchased,method,sale
bought,method,sale
by purchase,method,sale
by gift,method,gift
by bequest,method,bequest
by inheritance,method,inheritance
by descent,method,descent
by family descent,method,descent
by exchange,method,exchange
by marriage,method,marriage
bought in,unsold,
bought-in,unsold,
unsold,unsold,
withdrawn,unsold,
his son,kin,son
her son,kin,son
their son,kin,son
his daughter,kin,daughter
her daughter,kin,daughter
their daughter,kin,daughter
his grandson,kin,grandson
her grandson,kin,grandson
his granddaughter,kin,granddaughter
her granddaughter,kin,granddaughter
his nephew,kin,nephew
her nephew,kin,nephew
his niece,kin,niece
her niece,kin,niece
his brother,kin,brother
her brother,kin,brother
his sister,kin,sister
her sister,kin,sister
his cousin,kin,cousin
her cousin,kin,cousin
his heirs,kin,heirs
her heirs,kin,heirs
their heirs,kin,heirs
his wife,kin,wife
his widow,kin,widow
her husband,kin,husband
whereabouts unknown,gap,
location unknown,gap,
provenance unknown,gap,
owner unknown,gap,
untraced,gap,
lost,gap,
missing,gap,
stolen,gap,
looted,gap,
gap,gap,
...,gap,
…,gap,
unknown,unnamed,
anonymous,unnamed,
unknown artist,unnamed,
unknown maker,unnamed,
a workshop,unnamed,
a dealer,unnamed,
a collector,unnamed,
private collection,unnamed,
private collector,unnamed,
art market,unnamed,
the artist,maker,
the maker,maker,
Mr.,title,
Mrs.,title,
Ms.,title,
Dr.,title,
Rev.,title,
Prof.,title,
Col.,title,
Capt.,title,
Mme.,title,
St.,title,
of,particle,
of the,particle,
&,particle,
van,particle,
von,particle,
der,particle,
den,particle,
de,particle,
del,particle,
della,particle,
di,particle,
da,particle,
du,particle,
la,particle,
le,particle,
Jr.,suffix,
Sr.,suffix,
Esq.,suffix,
Co.,suffix,
Ltd.,suffix,
Inc.,suffix,
Bros.,suffix,
the Elder,suffix,
the Younger,suffix,
lot,reference,
no.,reference,
the,filler,
a,filler,
in,filler,
on,filler,
thence,then,
then,then,
owned by,owner,
collection of,owner,
about,date-about,5
around,date-about,5
circa,date-about,5
c.,date-about,5
c,date-about,5
ca.,date-about,5
ca,date-about,5
before,date-before,
by,date-before,
no later than,date-before,
not later than,date-before,
not after,date-before,
acquired by,date-before,
after,date-after,
no earlier than,date-after,
not earlier than,date-after,
not before,date-after,
at least,date-at-least,
from,date-since,
since,date-since,
until,date-until,
till,date-until,
between,date-between,
or,date-or,
and,date-or,
/,date-or,
to,date-to,
-,date-to,
early,date-part,0-40
mid,date-part,30-70
mid-,date-part,30-70
late,date-part,60-100
first half of the,date-part,0-50
second half of the,date-part,50-100
first quarter of the,date-part,0-25
last quarter of the,date-part,75-100
January,date-month,1
Jan.,date-month,1
February,date-month,2
Feb.,date-month,2
March,date-month,3
Mar.,date-month,3
April,date-month,4
Apr.,date-month,4
May,date-month,5
June,date-month,6
July,date-month,7
August,date-month,8
Aug.,date-month,8
September,date-month,9
Sept.,date-month,9
October,date-month,10
Oct.,date-month,10
November,date-month,11
Nov.,date-month,11
December,date-month,12
Dec.,date-month,12
fifteenth,date-ordinal,15
sixteenth,date-ordinal,16
seventeenth,date-ordinal,17
eighteenth,date-ordinal,18
nineteenth,date-ordinal,19
twentieth,date-ordinal,20
century,date-century,
centuries,date-century,
cent.,date-century,
BC,date-bc,
B.C.,date-bc,
BCE,date-bc,
AD,date-ad,
A.D.,date-ad,
CE,date-ad,
b.,date-born,
born,date-born,
d.,date-died,
died,date-died,
n.d.,date-none,
undated,date-none,
date unknown,date-none,
Amsterdam,place,
Antwerp,place,
Bath,place,
Berlin,place,
Boston,place,
Chicago,place,
Delft,place,
Edinburgh,place,
England,place,
Florence,place,
France,place,
Leiden,place,
London,place,
New York,place,
Paris,place,
Rome,place,
The Hague,place,
Vienna,place,
"Washington, D.C.",place,
Jan Steen,party,
Frans Hals,party,
Rembrandt van Rijn,party,
Rembrandt,party,Rembrandt van Rijn
Christie's,auctioneer,
Sotheby's,auctioneer,
Mary Hale,party,
Thomas Hale,party,
John Orr,party,
Edith Vane,party,
Eastwick Museum,party,
