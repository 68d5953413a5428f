<svg xmlns="http://www.w3.org/2000/svg" viewBox="0 0 600 400">
  <rect width="600" height="400" fill="#150c09"/>
  <rect x="2" y="2.0" width="146" height="62.7" rx="4" fill="#2b1811"/>
  <rect x="152" y="2.0" width="146" height="62.7" rx="4" fill="#23140f"/>
  <rect x="302" y="2.0" width="146" height="62.7" rx="4" fill="#271610"/>
  <rect x="452" y="2.0" width="146" height="62.7" rx="4" fill="#2e1a12"/>
  <rect x="-73" y="68.7" width="146" height="62.7" rx="4" fill="#2e1a12"/>
  <rect x="77" y="68.7" width="146" height="62.7" rx="4" fill="#2b1811"/>
  <rect x="227" y="68.7" width="146" height="62.7" rx="4" fill="#271610"/>
  <rect x="377" y="68.7" width="146" height="62.7" rx="4" fill="#271610"/>
  <rect x="527" y="68.7" width="146" height="62.7" rx="4" fill="#2e1a12"/>
  <rect x="2" y="135.3" width="146" height="62.7" rx="4" fill="#271610"/>
  <rect x="152" y="135.3" width="146" height="62.7" rx="4" fill="#2e1a12"/>
  <rect x="302" y="135.3" width="146" height="62.7" rx="4" fill="#26170f"/>
  <rect x="452" y="135.3" width="146" height="62.7" rx="4" fill="#23140f"/>
  <rect x="-73" y="202.0" width="146" height="62.7" rx="4" fill="#271610"/>
  <rect x="77" y="202.0" width="146" height="62.7" rx="4" fill="#2b1811"/>
  <rect x="227" y="202.0" width="146" height="62.7" rx="4" fill="#26170f"/>
  <rect x="377" y="202.0" width="146" height="62.7" rx="4" fill="#26170f"/>
  <rect x="527" y="202.0" width="146" height="62.7" rx="4" fill="#271610"/>
  <rect x="2" y="268.7" width="146" height="62.7" rx="4" fill="#23140f"/>
  <rect x="152" y="268.7" width="146" height="62.7" rx="4" fill="#23140f"/>
  <rect x="302" y="268.7" width="146" height="62.7" rx="4" fill="#2b1811"/>
  <rect x="452" y="268.7" width="146" height="62.7" rx="4" fill="#271610"/>
  <rect x="-73" y="335.3" width="146" height="62.7" rx="4" fill="#23140f"/>
  <rect x="77" y="335.3" width="146" height="62.7" rx="4" fill="#2b1811"/>
  <rect x="227" y="335.3" width="146" height="62.7" rx="4" fill="#271610"/>
  <rect x="377" y="335.3" width="146" height="62.7" rx="4" fill="#23140f"/>
  <rect x="527" y="335.3" width="146" height="62.7" rx="4" fill="#23140f"/>
</svg>
