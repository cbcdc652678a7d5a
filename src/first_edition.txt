DEFINE c = 299792458 [m/s] # speed of light in vacuum
DEFINE h = 6.62607015e-34 [J s] # Planck constant
DEFINE e = 1.602176634e-19 [C] # elementary charge
DEFINE k_B = 1.380649e-23 [J/K] # Boltzmann constant
DEFINE N_A = 6.02214076e23 [1/mol] # Avogadro constant
DEFINE g_n = 9.80665 [m/s^2] # standard gravity

MEASURE G = 6.67430e-11 +- 0.00015e-11 [m^3/(kg s^2)] # Newtonian constant of gravitation
MEASURE alpha = 7.2973525643e-3 +- 0.0000000011e-3 # fine-structure constant
MEASURE R_inf = 10973731.568157 +- 0.000012 [1/m] # Rydberg constant
MEASURE Ar_e = 5.485799090441e-4 +- 0.000000000097e-4 # relative atomic mass of the electron
MEASURE Ar_p = 1.0072764665789 +- 0.0000000000083 # relative atomic mass of the proton
MEASURE Ar_n = 1.00866491606 +- 0.00000000040 # relative atomic mass of the neutron

DEFINE hbar = h / (2 * pi) # reduced Planck constant
DEFINE R = N_A * k_B # molar gas constant
DEFINE F = N_A * e # Faraday constant
DEFINE sigma = pi^2 * k_B^4 / (60 * hbar^3 * c^2) # Stefan-Boltzmann constant
DEFINE mu_0 = 2 * alpha * h / (e^2 * c) # vacuum magnetic permeability
DEFINE epsilon_0 = 1 / (mu_0 * c^2) # vacuum electric permittivity
DEFINE m_e = 2 * h * R_inf / (c * alpha^2) # electron mass
DEFINE m_u = m_e / Ar_e # atomic mass constant, or dalton
DEFINE m_p = Ar_p * m_u # proton mass
DEFINE m_n = Ar_n * m_u # neutron mass
DEFINE a_0 = hbar / (alpha * m_e * c) # Bohr radius
DEFINE r_e = alpha^2 * a_0 # classical electron radius
DEFINE E_h = alpha^2 * m_e * c^2 # Hartree energy
DEFINE mu_B = e * hbar / (2 * m_e) # Bohr magneton
DEFINE l_P = sqrt(hbar * G / c^3) # Planck length
DEFINE m_P = sqrt(hbar * c / G) # Planck mass
DEFINE t_P = l_P / c # Planck time
